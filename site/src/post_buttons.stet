// What a reader can do to a post.
import icons { Icon }
import widgets/dialog
import ../../share/direction { isolated }
import ../../src/applause
import ../../src/posts
import ../../src/transcript { Applause, ShownEntry }

pub view ApplauseButton(id: Text, number: Int, applause: Applause) {
  if applause.count == 0 and not applause.may_applaud { return }

  <button
    class="ghost small applause"
    aria-pressed={applause.has_mine}
    disabled={not applause.may_applaud}
    on.click={await Server.applause.set(id, number, not applause.has_mine)}
  >
    <Icon name={icons.sparkles}/>
    if applause.count == 0 { "Applaud" } else { "Applause · {applause.count}" }
  </button>
}

pub view RemoveButton(id: Text, entry: ShownEntry) {
  fn remove() {
    detail = "The transcript will say who removed it. This can't be undone."
    if await dialog.confirm(
      "Remove {isolated(entry.name)}’s post?",
      detail,
      "Remove it",
      is_destructive: true,
    ) {
      await Server.posts.remove(id, entry.number)
    }
  }

  <button class="ghost small" aria-label="Remove {entry.name}’s post" on.click={await remove()}>
    <Icon name={icons.trash}/>
    "Remove"
  </button>
}
