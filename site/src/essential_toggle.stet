import icons { Icon }

// The star that marks a guest as essential.
pub view EssentialToggle(name: Str, is_on: Bool, on.switch: Bool) {
  <button
    type="button"
    class="star"
    aria-label="{name} is essential"
    aria-pressed={is_on}
    on.click={on.switch(not is_on)}
  >
    <Icon name={icons.star}/>
    <span class="wide-only">"Essential"</span>
  </button>
}
