// The link to a layout, which is only offered once this browser has finished it.
import browser
import ../records
import ../rules/routes { Route }

pub view Share(route: Route) {
  code = records.all.code_to_share(route) else return

  <Link key={code} code={code}/>
}

view Link(code: Str) {
  var page = window.location.origin + window.location.pathname
  var notice = ""
  live link = "{@page}#{code}"

  action copy_link() {
    skip if running

    @notice = if await Clipboard.write(@link) {
      "Copied."
    } else {
      "This browser wouldn't copy it. Copy it from the box."
    }
  }

  <div class="share">
    <input
      id="link"
      aria-label="Link"
      readonly
      value={@link}
      on.focus={document.element("input#link").select()}
    />
    <div class="choices"><button on.click={copy_link()}>"Copy link"</button></div>
    <p role="status">{@notice}</p>
  </div>
}
