// All eighty-eight keys, with the broken ones in red.
import ./rules/keys { Key, Keys, is_black, key_count, left_edge, white_count, width_of }

pub view Keyboard(keys: Keys, pressed: Key? = none, on.strike: Key) {
  <div class="keyboard" aria-hidden="true">
    for key in 0..key_count {
      <span
        class.black={is_black(key)}
        class.broken={not keys.works(key)}
        class.pressed={pressed == some(key)}
        style.left="{percent(left_edge(key))}%"
        style.width="{percent(width_of(key))}%"
        on.pointerdown={on.strike(key)}
      ></span>
    }
  </div>
}

fn percent(white_keys: F64) -> F64 { 100.0 * white_keys / F64(white_count) }
