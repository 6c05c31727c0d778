// A short form in a dialog, which stays open if its change is refused.
import widgets/dialog
import ../rules/change { Change }
import ./commit { commit }

// What the fields amount to: a change with the news to show once it's made, or what's still
// missing.
pub type Request = change(Change, news: Text) | missing(Text)

pub view FormDialog(
  title: Str,
  accept: Str,
  request: Request,
  children: view(),
  on.close,
  ...dialog.AlertDialog,
) {
  var problem: Text? = none

  fn submit() {
    match request {
      :missing(what) => @problem = what
      :change(change, news) => {
        verdict = await commit(change, news)
        @problem = verdict.problem()
        if verdict is :made { await on.close() }
      }
    }
  }

  <dialog.AlertDialog aria-label={title} on.close={on.close()} ...>
    <form novalidate on.submit={await submit()} on.input={@problem = none}>
      <h2>{title}</h2>
      children()
      if @problem is some(message) { <p class="alert danger" role="alert">{message}</p> }
      <footer>
        <button type="button" on.click={on.close()}>"Close"</button>
        <button class="primary">{accept}</button>
      </footer>
    </form>
  </dialog.AlertDialog>
}
