// A button that can be switched off. A browser takes the focus from one that's `disabled`, and this
// one keeps it. So switch a control off with this, or with `aria-disabled`, and never `disabled`.
pub view Button(is_off: Bool, on.press, children: view(), ...button) {
  <button aria-disabled={is_off} on.click={if not is_off { on.press() }} ...>
    children()
  </button>
}
