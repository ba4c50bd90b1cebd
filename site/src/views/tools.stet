// The buttons and sliders under the board.
import icons { Icon }
import ../commands { perform, tweak }
import ../game
import ../paint/collage { copy_colors }
import ../rules/placement { largest_size, smallest_size }
import ./nudges { NudgeButton }
import ./range { Range }

live selection = game.bench.selection()

pub view Tools() {
  <section class="tools" aria-label="Tools">
    <div class="top">
      <button class="small" disabled={not game.bench.has_room()} on.click={perform(:add)}>
        <Icon name={icons.plus}/>"Add a copy"
      </button>
      <div class="picker"><CopyPicker/></div>
      <History/>
    </div>
    <div class="line">
      <Slider
        label="Size"
        unit="%"
        low={smallest_size}
        high={largest_size}
        amount={@selection?.size}
        on.slide={tweak(:resize(value))}
      />
      <Slider
        label="Turn"
        unit="°"
        low={-180}
        high={179}
        amount={@selection?.turn}
        on.slide={tweak(:turn(value))}
      />
      <IconButton label="Remove" disabled={@selection is none} on.click={perform(:remove)}>
        <Icon name={icons.trash_2}/>
      </IconButton>
    </div>
    <div class="line fine">
      <NudgeButton label="Move left" icon={icons.arrow_left} step={:nudge(-1, 0)}/>
      <NudgeButton label="Move right" icon={icons.arrow_right} step={:nudge(1, 0)}/>
      <NudgeButton label="Move up" icon={icons.arrow_up} step={:nudge(0, 1)}/>
      <NudgeButton label="Move down" icon={icons.arrow_down} step={:nudge(0, -1)}/>
      <NudgeButton label="Turn left" icon={icons.rotate_ccw} step={:turn_by(-1)}/>
      <NudgeButton label="Turn right" icon={icons.rotate_cw} step={:turn_by(1)}/>
      <NudgeButton label="Shrink" icon={icons.minimize_2} step={:resize_by(-1)}/>
      <NudgeButton label="Enlarge" icon={icons.maximize_2} step={:resize_by(1)}/>
      <button
        class="small"
        aria-pressed={@selection?.is_mirrored else false}
        disabled={@selection is none}
        on.click={perform(:mirror)}
      >
        <Icon name={icons.flip_vertical_2}/><span>"Mirror"</span>
      </button>
    </div>
  </section>
}

view CopyPicker() {
  for index in 0..game.copies.size {
    <button
      class="plain copy"
      aria-label="Copy {index + 1}"
      aria-pressed={game.bench.selected == index}
      style.background-color={copy_colors[index]}
      on.click={game.change(it => it.select(index))}
    >
      "{index + 1}"
    </button>
  }
}

view History() {
  <div class="history">
    <IconButton label="Undo" disabled={not game.bench.can_undo()} on.click={perform(:undo)}>
      <Icon name={icons.undo_2}/>
    </IconButton>
    <IconButton label="Redo" disabled={not game.bench.can_redo()} on.click={perform(:redo)}>
      <Icon name={icons.redo_2}/>
    </IconButton>
    <IconButton label="Start over" on.click={perform(:start_over)}>
      <Icon name={icons.eraser}/>
    </IconButton>
  </div>
}

view IconButton(label: Str, children: view(), ...button) {
  <button class="icon ghost small" aria-label={label} data-tip={label} ...>children()</button>
}

view Slider(label: Str, unit: Str, low: Int, high: Int, amount: Int?, on.slide: Int) {
  live position = amount else ((low + high) / 2)

  <label class="slider">
    <span>{label}</span>
    <span class="amount">
      if amount is some(number) { "{number}{unit}" } else { "–" }
    </span>
    <Range
      class="track"
      aria-label={label}
      low={low}
      high={high}
      disabled={amount is none}
      position={@position}
      on.slide={on.slide(value)}
      on.let_go={game.change(it => it.let_go())}
    />
  </label>
}
