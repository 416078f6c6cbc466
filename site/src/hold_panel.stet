// Whether the part is held, how it can still move, and what each stop carries.
import icons { Icon }
import ./document
import ./findings
import ./number_field { NumberField }
import ./rules/job { Job }
import ./rules/plan { Piece }
import ./rules/words

pub view VerdictCard() {
  verdict = findings.verdict

  <section class="verdict {verdict.grade.name}" role="status">
    <Icon
      name={match verdict.grade {
        :passed => icons.circle_check
        :failed => icons.circle_x
        :unfinished => icons.circle_dashed
      }}
    />
    <h2>{verdict.title}</h2>
    <p>{verdict.detail}</p>
  </section>
  if not findings.cautions.is_empty() {
    <ul class="cautions" aria-label="Cautions">
      for index, caution in findings.cautions key index {
        <li><Icon name={icons.triangle_alert}/>{words.caution_text(caution)}</li>
      }
    </ul>
  }
}

pub view HoldPanel() {
  if findings.guided is some(piece) { <Guidance piece={piece}/> }
  if not findings.escapes.is_empty() { <Escapes/> }
  <Loads/>
}

view Guidance(piece: Piece) {
  name = if piece == :clamp { "the clamp" } else { words.name_of(piece).lower_ascii() }

  if not findings.good_stretches.is_empty() {
    <p class="guidance">
      <span class="swatch"></span>"The layout passes with {name} anywhere on the green."
    </p>
  } else if findings.verdict.grade == :failed {
    <p class="guidance">
      "There's no good place to slide {name} to. Select another piece to see where that could go."
    </p>
  }
}

view Escapes() {
  <section>
    <header>
      <h3>"How it can still move"</h3>
      <button class="ghost small" on.click={findings.toggle_pause()}>
        if findings.is_paused {
          <Icon name={icons.play}/> "Play"
        } else {
          <Icon name={icons.pause}/> "Pause"
        }
      </button>
    </header>
    if findings.is_too_close {
      <p class="muted">
        "This is for a setting that is slightly off. The loads are those as drawn."
      </p>
    }
    for index, escape in findings.escapes key index {
      <button
        class="plain choice escape"
        aria-pressed={index == findings.escape_index}
        on.click={findings.show_escape(index)}
      >
        <strong>{words.escape_title(escape)}</strong>
        <small>{words.escape_detail(escape)}</small>
      </button>
    }
  </section>
}

view Loads() {
  live largest = max(1.0, findings.shares.map(share => share.abs()).max() else 1.0)

  <section>
    <header>
      <h3>"Load on each stop"</h3>
      <NumberField
        field={:force}
        number={document.current.force}
        on.accept={document.replace_with(Job { ..document.current, force: value })}
      />
    </header>
    for index, share in findings.shares key index {
      <div class="load stop-{index + 1}" class.unpressed={share <= 0.0}>
        <span class="dot" aria-label="Stop {index + 1}" role="img">"{index + 1}"</span>
        <span class="track">
          <span style.width="{(share.abs() / @largest * 100.0).round()}%"></span>
        </span>
        <span class="amount">{words.load_text(share * F64(document.current.force))}</span>
      </div>
    }
    if findings.shares.is_empty() {
      <p class="muted">
        "There are loads to show once three stops locate the part and it has a clamp."
      </p>
    }
  </section>
}
