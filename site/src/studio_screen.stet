// The studio's areas.
import ../../src/account
import ../../src/areas
import ./area_tag { AreaTag }
import ./layout { Shell }

view StudioScreen() at "/studio" in Shell {
  live studio = await Server.areas.list()
  live me = await Server.account.me()
  live may_arrange = @me.duties.has(:arrange_studio)

  <title>"Studio"</title>
  <hgroup>
    <h1>"Studio"</h1>
    <p>
      "The areas that segments come from. Each can be reset only while the cameras are elsewhere."
    </p>
  </hgroup>
  <div class="stack readable">
    if @studio.is_empty() { <p class="empty">"The studio has no areas yet."</p> }
    <ul class="list">
      for area in @studio {
        <li><AreaTag area={area}/></li>
      }
    </ul>
    if @may_arrange { <NewAreaForm/> }
  </div>
}

view NewAreaForm() {
  <form
    class="row"
    on.submit={
      _ = await Server.areas.add(form)
      form.reset()
    }
  >
    <div>
      <input name="name" aria-label="New area" placeholder="Kitchen, sofa, garden…" required/>
    </div>
    <button class="primary">"Add area"</button>
  </form>
}
