// A paper tape, like the one that a telegraph inked.
import ../rules/strip { Span, Strip, space_sign }

// A stretch of tape that's at fault, and the number of the finding that explains it.
pub data Flag { number: Int, span: Span }

// `dots_across` is how many dots fit in the tape's width. A narrow tape of words stacks its lines,
// and `line_across` then takes that place.
pub view Tape(
  name: Str,
  strip: Strip,
  dots_across: F64,
  line_across: F64 = 1.0,
  flags: List<Flag> = [],
) {
  live reading = "{name}: {strip.labels.map(label => label.symbol).join(" ")}"

  <div class="tape" class.of-words={not strip.lines.is_empty()}>
    <small aria-hidden="true">{name}</small>
    if strip.lines.is_empty() {
      <svg role="img" aria-label={@reading}>
        <Ink strip={strip} flags={flags} shown={Span { from: 0.0, to: dots_across }}/>
      </svg>
    } else {
      <div class="lines" role="img" aria-label={@reading}>
        for i, line in strip.lines key i {
          <svg
            style.--in-row="{100.0 * line.width() / dots_across}%"
            style.--stacked="{100.0 * line.width() / line_across}%"
          >
            <Ink strip={strip} flags={flags} shown={line}/>
          </svg>
        }
      </div>
    }
  </div>
}

// What's on one stretch of the tape.
view Ink(strip: Strip, flags: List<Flag>, shown: Span) {
  fn percent(dots: F64) -> Text { "{(100.0 * dots / shown.width()).to_fixed(2)}%" }
  fn x(place: F64) -> Text { percent(place - shown.from) }
  fn width(span: Span) -> Text { percent(span.width()) }

  for i, stroke in strip.strokes key i {
    if not shown.holds(stroke.ink.from) { continue }
    <rect class="ink" x={x(stroke.ink.from)} width={width(stroke.ink)} y="24" height="14" rx="3"/>
  }
  for i, label in strip.labels key i {
    // Two words that ran together may share a letter, whose brace is then on both of their lines.
    brace = Span { from: max(label.span.from, shown.from), to: min(label.span.to, shown.to) }
    if brace.width() > 0.0 and label.symbol != space_sign {
      <rect class="brace" x={x(brace.from)} width={width(brace)} y="44" height="1"/>
    }
    if shown.holds(label.span.middle()) {
      <text class="symbol" x={x(label.span.middle())} y="64">{label.symbol}</text>
    }
  }
  for i, flag in flags key i {
    if not shown.holds(flag.span.middle()) { continue }
    <g class="flag">
      <rect x={x(flag.span.from)} width={width(flag.span)} y="20" height="22" rx="2"/>
      <circle cx={x(flag.span.middle())} cy="11" r="9"/>
      <text x={x(flag.span.middle())} y="15">{flag.number}</text>
    </g>
  }
}

// Her tape under a perfect one, at the same scale, which leaves `room` for so many of the model.
pub view Tapes(model: Strip, inked: Strip, room: F64 = 1.0, flags: List<Flag> = []) {
  live dots_across = max(room * model.length(), inked.length())
  live line_across = max(room * model.longest_line(), inked.longest_line())

  <div class="tapes">
    <Tape name="Model" strip={model} dots_across={@dots_across} line_across={@line_across}/>
    <Tape
      name="You"
      strip={inked}
      dots_across={@dots_across}
      line_across={@line_across}
      flags={flags}
    />
  </div>
}
