// The controls that choose a sheet.
import icons { Icon }
import widgets/toasts
import ./level { Level, Number, SheetName, last_number }
import ./opening
import ./session

fn open_number(typed: Str) {
  if Number.of(typed.trim().to_int() else 0) is some(number) {
    opening.open(SheetName { level: opening.chosen.level, number })
  } else {
    toasts.show("Sheets are numbered from 1 to {last_number}.")
  }
}

pub view Picker() {
  live name = opening.chosen

  <nav aria-label="Sheets">
    <div class="levels">
      for level in Level.all {
        <button
          aria-pressed={level == @name.level}
          aria-label={level.title}
          on.click={opening.open_level(level)}
        >
          {level.title}
          <small>"{level.width} × {level.width}"</small>
        </button>
      }
    </div>
    <div class="numbers">
      <button class="icon" aria-label="Previous sheet" on.click={opening.open(@name.plus(-1))}>
        <Icon name={icons.chevron_left}/>
      </button>
      <label>
        "Sheet"
        <input inputmode="numeric" value="{@name.number}" on.change={open_number(value)}/>
      </label>
      <button class="icon" aria-label="Following sheet" on.click={opening.open(@name.plus(1))}>
        <Icon name={icons.chevron_right}/>
      </button>
      <p id="progress">
        if session.game.is_frozen() {
          "Frozen"
        } else {
          "{session.game.marks.open_count()} to place"
        }
      </p>
    </div>
  </nav>
}
