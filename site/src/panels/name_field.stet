// Names a kept room. Nothing changes until what's typed is confirmed.
import ../rules/names { read_name }
import ../rules/waiting { KeptRoom }
import ../state
import ../words { why_refused }

pub view NameField(room: KeptRoom) {
  var typed: Text = room.name else ""
  var refusal: Text? = none

  task follow_name {
    restart on room.name

    (@typed, @refusal) = (room.name else "", none)
  }

  // On a small screen the card scrolls, and this is its last line.
  task show_refusal {
    run while @refusal is not none

    await next_draw()
    Window.scroll_into_view("name-refusal")
  }

  fn confirm() {
    name = read_name(@typed) catch fault {
      @refusal = why_refused(fault)
      return
    }

    state.set_name(room.site, name)
    (@typed, @refusal) = (name else "", none)
  }

  // A maxlength would cut a name short without a word, and counts an emoji as two.
  <form class="naming" on.submit={confirm()}>
    <input
      autocomplete="off"
      spellcheck="false"
      enterkeyhint="done"
      dir="auto"
      aria-label="Name of the kept room"
      aria-describedby="name-refusal"
      aria-invalid={@refusal is not none}
      placeholder="Its name"
      value={edit @typed}
      on.input={@refusal = none}
    />
    <button class="small">"Set name"</button>
  </form>
  <p id="name-refusal" class="short" role="status">
    if @refusal is some(reason) { "Not named. {reason}" }
  </p>
}
