// The files that the page gives out: a backup, to keep safe or to pass to another roommate, and
// saved text that couldn't be read.
import browser
import ./rules/backup_file { write_backup }
import ./store

pub fn download_backup() {
  Files.download(File([write_backup(store.home)], "whose-sofa-{store.today}.json"))
}

pub fn download_unread(text: Str) {
  Files.download(File([text], "whose-sofa-unread-{store.today}.txt"))
}
