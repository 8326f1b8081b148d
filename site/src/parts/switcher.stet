// One of a few radio buttons that look like a segmented control. Put them in a `.switcher`.
pub view Choice(group: HtmlName, is_chosen: Bool, children: view(), on.choose, ...input) {
  <label>
    <input type="radio" name={group} checked={is_chosen} on.change={on.choose()} .../>
    children()
  </label>
}
