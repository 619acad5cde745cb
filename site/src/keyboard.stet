// All eighty-eight keys, with the broken ones in red.
import ./rules/keys { Key, Keys, is_black, key_count, left_edge, white_count, width_of }

pub view Keyboard(keys: Keys, pressed: Key? = none, on.strike: Key) {
  <div class="keyboard" aria-hidden="true">
    for key in 0..key_count {
      <span
        class.black={is_black(key)}
        class.broken={not keys.works(key)}
        class.pressed={pressed == some(key)}
        style.left="{percent(left_edge(key))}%"
        style.width="{percent(width_of(key))}%"
        on.pointerdown={on.strike(key)}
      ></span>
    }
  </div>
}

const middle_c = 39

// A keyboard that can be played, by pointer or by the arrow keys. It's a single stop for Tab.
pub view PlayableKeyboard(keys: Keys, pressed: Key?, on.strike: Key) {
  var chosen: Key = middle_c

  fn play(key: Key) {
    @chosen = key
    on.strike(key)
  }

  <div
    role="slider"
    tabindex="0"
    aria-label="Piano keys"
    aria-valuemin="1"
    aria-valuemax={key_count}
    aria-valuenow={@chosen + 1}
    aria-valuetext="Key {@chosen + 1}, {if keys.works(@chosen) { "working" } else { "broken" }}"
    on.keydown={
      match event.key {
        "ArrowLeft" | "ArrowDown" => play(max(@chosen - 1, 0))
        "ArrowRight" | "ArrowUp" => play(min(@chosen + 1, key_count - 1))
        "Home" => play(0)
        "End" => play(key_count - 1)
        "Enter" | " " => play(@chosen)
        else => return
      }

      event.prevent_default()
    }
  >
    <Keyboard keys={keys} pressed={pressed} on.strike={play(value)}/>
  </div>
}

fn percent(white_keys: F64) -> F64 { 100.0 * white_keys / F64(white_count) }
