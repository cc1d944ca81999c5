// Everyone who sat. This takes the line's place once a discussion has closed.
import avatar { Avatar }
import ../../src/stage
import ./writing { Phrase }

pub view Cast(id: Text) {
  live cast = Server.stage.cast(id)

  if @cast is some(names) and not names.is_empty() {
    <div class="card stack side-card cast">
      <h2>"In order of appearance"</h2>
      <ol class="roster">
        for i, name in names key i {
          <li><Avatar name={name}/><div><Phrase text={name}/></div></li>
        }
      </ol>
    </div>
  }
}
