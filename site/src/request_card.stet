// A request in one of the customers' lists.
import icons { Icon }
import ../../src/requests { Summary }
import ./standing_views { ConditionPanel, StatusBadge, companies_text }

pub view RequestCard(request: Summary) {
  <li class="card request-card">
    <header>
      <hgroup>
        <h3><a href="/requests/{request.id}">{request.title}</a></h3>
        <p>{askers_text(request)}</p>
      </hgroup>
      <StatusBadge status={request.standing.status}/>
    </header>
    <ConditionPanel standing={request.standing}/>
    if not request.is_ours {
      <div>
        <a
          class="button small"
          href="/requests/{request.id}"
          aria-label="We need this too: {request.title}"
        >
          <Icon name={icons.hand}/>"We need this too"
        </a>
      </div>
    }
  </li>
}

pub fn askers_text(request: Summary) -> Text {
  count = request.standing.company_count
  if not request.is_ours { return "Asked by {companies_text(count)}" }
  if count == 1 { return "Asked by your company" }
  "Asked by your company and {(count - 1).with_noun("other", "others")}"
}
