// What a reader can do to a post.
import icons { Icon }
import widgets/dialog
import ../../src/posts
import ../../src/transcript { ShownEntry }

pub view RemoveButton(id: Text, entry: ShownEntry) {
  fn remove() {
    detail = "The transcript will say who removed it. This can't be undone."
    if await dialog.confirm(
      "Remove {entry.name}’s post?",
      detail,
      "Remove it",
      is_destructive: true,
    ) {
      await Server.posts.remove(id, entry.number)
    }
  }

  <button
    class="ghost small muted"
    aria-label="Remove {entry.name}’s post"
    on.click={await remove()}
  >
    <Icon name={icons.trash}/>
    "Remove"
  </button>
}
