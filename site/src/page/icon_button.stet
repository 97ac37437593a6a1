// A button that shows only an icon, and has its label as a tooltip.
pub view IconButton(label: Str, children: view(), on.press, is_disabled: Bool = false) {
  <button
    class="icon ghost"
    aria-label={label}
    data-tip={label}
    disabled={is_disabled}
    on.click={on.press()}
  >
    children()
  </button>
}
