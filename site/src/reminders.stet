// What a tutor has to do before the class can get on.
import ../../share/limits { fewest_listed_words }
import ../../src/people
import ../../src/word_list

pub view TutorReminders() {
  live terms = Server.word_list.list()
  live everyone = Server.people.list()
  live waiting_count = @everyone?.count(it => it.role is :waiting and not it.is_disabled) else 0

  if @terms is some(listed) and listed.size < fewest_listed_words {
    <p class="alert warning">
      <span>
        "Students can't open threads until your list has {fewest_listed_words} words. "
        <a href="/words">"Write the list"</a>
      </span>
    </p>
  }
  if @waiting_count > 0 {
    <p class="alert">
      <span>
        "{@waiting_count.with_noun("person is", "people are")} waiting at the door. "
        <a href="/people">"See who"</a>
      </span>
    </p>
  }
}
