// The studio's areas.
import calls
import editing { Draft }
import ../../share/studio { Area }
import ../../src/account
import ../../src/areas
import ./area_tag { AreaTag }
import ./layout { Shell }

view StudioScreen() at "/studio" in Shell {
  live studio = await Server.areas.list()
  live me = await Server.account.me()
  live may_arrange = @me.duties.has(:arrange_studio)

  <title>"Studio"</title>
  <hgroup>
    <h1>"Studio"</h1>
    <p>
      "The areas that segments come from. Each can be reset only while the cameras are elsewhere."
    </p>
  </hgroup>
  <div class="stack readable">
    if @studio.is_empty() { <p class="empty">"The studio has no areas yet."</p> }
    <ul class="list">
      for area in @studio {
        <AreaRow area={area} may_arrange={@may_arrange}/>
      }
    </ul>
    if @may_arrange { <NewAreaForm/> }
  </div>
}

view AreaRow(area: Area, may_arrange: Bool) {
  live decision = calls.deciding_on(area)
  var is_renaming = false

  <li tabindex="-1">
    if @is_renaming {
      <RenameForm area={area} on.close={@is_renaming = false}/>
    } else {
      <div><AreaTag area={area}/></div>
      if may_arrange {
        <button class="ghost small" aria-label="Rename {area.name}" on.click={@is_renaming = true}>
          "Rename"
        </button>
        <button
          class="ghost small"
          aria-label="Remove {area.name}"
          on.click={await Server.areas.remove(@decision.seen)}
        >
          "Remove"
        </button>
      }
    }
  </li>
}

view RenameForm(area: Area, on.close) {
  var draft = Draft.of(area.name)

  <form
    class="row"
    edits={edit @draft}
    key={area.id}
    on.submit={
      await Server.areas.rename(area.id, form)
      on.close()
    }
  >
    <div><input aria-label="Name" value={edit @draft} required autofocus/></div>
    <button>"Save"</button>
    <button type="button" class="ghost" on.click={on.close()}>"Cancel"</button>
  </form>
}

view NewAreaForm() {
  <form
    class="row"
    on.submit={
      _ = await Server.areas.add(form)
      form.reset()
    }
  >
    <div>
      <input name="name" aria-label="New area" placeholder="Kitchen, sofa, garden…" required/>
    </div>
    <button class="primary">"Add area"</button>
  </form>
}
