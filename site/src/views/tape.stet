// A paper tape, like the one that a telegraph inked.
import ../rules/strip { Span, Strip }

// A stretch of tape that's at fault, and the number of the finding that explains it.
pub data Flag { number: Int, span: Span }

// `dots_across` is how many dots fit in the tape's width.
pub view Tape(name: Str, strip: Strip, dots_across: F64, flags: List<Flag> = []) {
  fn percent(dots: F64) -> Text { "{(100.0 * dots / dots_across).to_fixed(2)}%" }

  <div class="tape">
    <small aria-hidden="true">{name}</small>
    <svg role="img" aria-label="{name}: {strip.labels.map(label => label.symbol).join(" ")}">
      for i, stroke in strip.strokes key i {
        <rect
          class="ink"
          x={percent(stroke.ink.from)}
          width={percent(stroke.ink.width())}
          y="24"
          height="14"
          rx="3"
        />
      }
      for i, label in strip.labels key i {
        <rect
          class="brace"
          x={percent(label.span.from)}
          width={percent(label.span.width())}
          y="44"
          height="1"
        />
        <text class="symbol" x={percent(label.span.middle())} y="64">{label.symbol}</text>
      }
      for i, flag in flags key i {
        <g class="flag">
          <rect
            x={percent(flag.span.from)}
            width={percent(flag.span.width())}
            y="20"
            height="22"
            rx="2"
          />
          <circle cx={percent(flag.span.middle())} cy="11" r="9"/>
          <text x={percent(flag.span.middle())} y="15">{flag.number}</text>
        </g>
      }
    </svg>
  </div>
}
