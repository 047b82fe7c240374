// Shows a link that the browser wouldn't copy.
import browser
import widgets/dialog

pub view LinkDialog(link: Str, on.close) {
  <dialog.Dialog aria-label="Your link" on.close={on.close()}>
    <header>
      <h2>"Your link"</h2>
      <button class="ghost" on.click={on.close()}>"Close"</button>
    </header>
    <label>
      "This browser won't copy it for you, so copy it by hand."
      <textarea
        id="link"
        readonly
        autofocus
        value={link}
        on.focus={document.element("textarea#link").select()}
      ></textarea>
    </label>
  </dialog.Dialog>
}
