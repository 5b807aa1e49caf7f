import icons { Icon }
import ../rules/verdict { Verdict }

pub view VerdictBadge(verdict: Verdict) {
  <span class="verdict is-{verdict.name}">
    match verdict {
      :supported => <Icon name={icons.circle_check}/>
      :uncertain => <Icon name={icons.circle_dashed}/>
      :contradicted => <Icon name={icons.circle_x}/>
    }
    {verdict.label}
  </span>
}
