// Tells an organizer that nothing was saved, if they moved on before the reply came.
import calls { CallError }
import icons { Icon }
import router

// `address` is that of the plan's or the change's own screen.
pub data Unsaved { key address: Text, consequence: Text, link_text: Text }

var messages: List<Unsaved> = []

// A link changes the address at once, but the old screen stays until the save has been answered.
live open_address: Text? = if router.url == router.shown_url() {
  "/{router.segments().join("/")}"
} else {
  none
}

// Sends a save, and reports it if it fails or turns out stale. For the two kinds of failure here,
// Stet only shows the reason. After one that's :uncertain, the save may have worked.
pub fn watch<T>(
  if_unsaved: Unsaved,
  save: fn() -> T fails CallError,
  is_stale: fn(T) -> Bool,
) -> T {
  outcome = await save() catch error {
    if error.kind is :invalid | :unreachable { report(if_unsaved) }
    fail error
  }

  if is_stale(outcome) { report(if_unsaved) }
  outcome
}

// The screen that sent a save says what became of it, so this is only for those who have left.
fn report(unsaved: Unsaved) {
  forget(unsaved.address)
  if @open_address != unsaved.address { @messages.push(unsaved) }
}

fn forget(address: Text) { @messages.retain(it => it.address != address) }

task forget_on_return {
  restart on @open_address

  if @open_address is some(address) { forget(address) }
}

pub view UnsavedMessages() {
  <div class="unsaved">
    for message in @messages {
      <div class="alert warning" role="alert">
        <p>
          <strong>"Nothing was saved."</strong>
          " {message.consequence} "
          <a href={Href.on_this_site(message.address)}>{message.link_text}</a>
        </p>
        <button class="ghost icon small" aria-label="Dismiss" on.click={forget(message.address)}>
          <Icon name={icons.x}/>
        </button>
      </div>
    }
  </div>
}
