// A slider between two buttons, so that a finger can reach each one of a thousand values.
import icons { Icon }

// It runs from 0 to `last`. A `chosen` that's beyond `last` shows as `last`, one step away.
pub view Stepper(
  label: Str,
  less: Str,
  more: Str,
  chosen: Int,
  last: Int,
  words: Str,
  stride: Int = 1,
  on.choose: Int,
) {
  // The buttons aren't `disabled` at the ends, since that would take the focus from them.
  <div class="stepper">
    <button
      type="button"
      class="icon"
      aria-label={less}
      aria-disabled={chosen <= 0}
      on.click={if chosen > 0 { on.choose(min(chosen - stride, last)) }}
    >
      <Icon name={icons.chevron_left}/>
    </button>
    <label>
      {label}
      <input
        type="range"
        min="0"
        max={last}
        step={stride}
        value={min(chosen, last)}
        aria-valuetext={words}
        on.input={on.choose(value)}
      />
    </label>
    <button
      type="button"
      class="icon"
      aria-label={more}
      aria-disabled={chosen >= last}
      on.click={if chosen < last { on.choose(chosen + stride) }}
    >
      <Icon name={icons.chevron_right}/>
    </button>
  </div>
}
