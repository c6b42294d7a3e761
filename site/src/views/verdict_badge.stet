// A tube's verdict, in its color.
import ../rules/wear { Verdict }

pub view VerdictBadge(verdict: Verdict) {
  <span class="verdict-badge verdict-{verdict.name}">{verdict.label}</span>
}
