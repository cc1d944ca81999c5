// What the host and staff are shown beside the front of the line.
import locale
import widgets/dialog
import ../../share/direction { isolated }
import ../../src/chairs
import ../../src/stage { ShownCall, Waiting }

pub view SkipButton(id: Text, person: Waiting) {
  fn skip_them() {
    detail = "They'll lose their place, and everyone will see the skip."
    if await dialog.confirm(
      "Skip {isolated(person.name)}?",
      detail,
      accept: "Skip them",
      is_destructive: true,
    ) {
      await Server.chairs.skip(id, person.person_id)
    }
  }

  <button class="small" aria-label="Skip {person.name}" on.click={await skip_them()}>"Skip"</button>
}

// Without its seconds, this could be most of a minute early.
pub fn absent_time(call: ShownCall) -> Text { locale.moment_time(call.absent_at, :medium) }

// This is none once the front can be skipped.
pub fn why_not_skip(call: ShownCall?) -> Text? {
  running = call else return "You can’t skip them yet, since no chair is ready."
  if running.is_absent { return none }
  when = if running.is_put_off { " after a restart" } else { "" }
  "They get ten minutes to sit{when}, so you can skip them from {absent_time(running)}."
}
