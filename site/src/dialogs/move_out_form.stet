// Asks whether each thing stays, leaves or is sold. It also serves someone who left a while ago.
import time { Date }
import ../parts/people { PeoplePicker, PersonSelect }
import ../parts/switcher { Choice }
import ../rules/item { ItemId }
import ../rules/money { Money, max_price }
import ../rules/move_out { Answer, Fate, MoveOut, Question }
import ../rules/overview
import ../rules/person { PersonId }
import ../rules/settlement { Occasion }
import ../store
import ../words { amount, name_of }
import ./agreed_values { TypedValue, draft_with_values, nothing_typed, read_values }
import ./deal_row { DealRow }
import ./settle { Draft, SettleDialog, day_for_rows, draft_on }

table label_of(fate: Fate) -> Str {
  :stays  => "Stays"
  :leaves => "Leaves"
  :sold   => "Sold"
  :later  => "Later"
}

pub view MoveOutForm(leaver: PersonId, on.close) {
  var last_day = store.home.moving_day(leaver)
  live has_left = @last_day is some(last) and last <= store.today
  var day: Date? = if @has_left { store.today } else { @last_day else store.today }
  var answers = Map<ItemId, Answer>()
  var texts = Map<ItemId, Text>()
  live values = read_values(@texts)
  live plan = MoveOut { leaver, day: day_for_rows(@day), today: store.today, answers: @answers }
  live questions = @plan.questions(store.home)
  live others = @questions.filter(question => not question.is_leavers)
  live occasion: Occasion = if @has_left {
    :settle_up(leaver)
  } else {
    :move_out(leaver, @last_day)
  }

  <SettleDialog
    title={
      if @has_left { "Settle up with {name_of(leaver)}" } else { "{name_of(leaver)} is moving out" }
    }
    draft={draft_on(@day, _ => draft_of(@plan, @occasion, @values))}
    on.close={on.close()}
  >
    <label class="inline">
      if @has_left { "Value things as of" } else { "Moving day" }
      <input type="date" value={edit @day}/>
    </label>
    if @others.size == @questions.size {
      <p class="muted">"Nothing here belongs to {name_of(leaver)}."</p>
    }
    <ul>
      for question in @questions if question.is_leavers {
        <QuestionRow
          question={question}
          plan={@plan}
          answers={edit @answers}
          typed={@values.get(question.id) else nothing_typed}
          on.type={@texts[question.id] = value}
        />
      }
    </ul>
    if not @others.is_empty() {
      <details>
        <summary>
          "{@others.size.with_noun("thing", "things")} that {name_of(leaver)} has no share in"
        </summary>
        <ul>
          for question in @others {
            <QuestionRow
              question={question}
              plan={@plan}
              answers={edit @answers}
              typed={@values.get(question.id) else nothing_typed}
              on.type={@texts[question.id] = value}
            />
          }
        </ul>
      </details>
    }
  </SettleDialog>
}

view QuestionRow(
  question: Question,
  plan: MoveOut,
  edit answers: Map<ItemId, Answer>,
  typed: TypedValue,
  on.type: Text,
) {
  live name = question.item.name
  live leaver = name_of(plan.leaver)

  fn answer(change: fn(edit Answer)) { change(edit @answers.get_or_insert(question.id, Answer {})) }

  // A sale starts out at what the thing is worth by the rate.
  fn choose(fate: Fate) {
    worth = Money.units(question.item.worth_on(plan.day))
    answer(it => {
      it.fate = fate
      if fate is :sold and it.price is none { it.price = worth }
    })
  }

  <DealRow
    item={question.item}
    deal={question.deal(plan.leaver) catch _ { none }}
    day={plan.day}
    takes_value
    typed={typed}
    on.type={on.type(value)}
  >
    view controls() {
      <div class="switcher" role="radiogroup" aria-label="What happens to {@name}">
        for fate in question.fates {
          <Choice
            group="fate-{Int(question.id)}"
            aria-label="{@name}: {label_of(fate)}"
            is_chosen={fate == question.fate}
            on.choose={choose(fate)}
          >
            {label_of(fate)}
          </Choice>
        }
      </div>
    }
    match question.fate {
      :leaves if question.item.is_lent() => <p class="hint">
        "It's only lent, so nobody pays anything."
      </p>
      :stays if question.item.is_lent() => <p class="hint">
        "It stays on loan, and is still {@leaver}'s."
      </p>
      :stays => if question.is_leavers {
        <div class="inline">
          "{@leaver}'s share goes to"
          <PeoplePicker
            label="Buys {@name}"
            options={plan.possible_buyers(store.home)}
            chosen={question.buyers}
            on.change={answer(it => it.choose_buyers(question.buyers, value))}
          />
        </div>
      }
      :leaves => <TakerField
        words="Goes with"
        question={question}
        on.pick={answer(it => it.taker = value)}
      />
      :sold => <div class="inline">
        <PriceField name={@name} first={question.price} on.enter={answer(it => it.price = value)}/>
        <TakerField
          words="Money goes to"
          question={question}
          on.pick={answer(it => it.taker = value)}
        />
      </div>
      :later => <p class="hint">
        "{@leaver} keeps the share for now, and can't be archived until it's settled."
      </p>
    }
  </DealRow>
}

view TakerField(words: Str, question: Question, on.pick: PersonId?) {
  <label class="inline">
    {words}
    <PersonSelect
      aria-label="{question.item.name}: {words}"
      options={overview.unarchived(store.home)}
      chosen={question.taker}
      on.pick={on.pick(value)}
    />
  </label>
}

view PriceField(name: Str, first: Money?, on.enter: Money?) {
  var price = first

  <label class="inline">
    "Sold for"
    <input
      inputmode="decimal"
      size="8"
      aria-label="{name}: Sold for"
      value={edit @price}
      on.input={on.enter(@price)}
    />
  </label>
}

fn draft_of(plan: MoveOut, occasion: Occasion, values: Map<ItemId, TypedValue>) -> Draft {
  proposal = plan.proposal(store.home, occasion) catch missing {
    name = store.home.items[missing.item].name
    return :incomplete("Enter what {name} sold for, from 0 to {amount(max_price)}.")
  }

  draft_with_values(proposal, values)
}
