// A request in one of the customers' lists.
import ../../src/requests { Summary }
import ./standing_views { ConditionPanel, StatusBadge, companies_text }

pub view RequestCard(request: Summary) {
  <li class="card request-card">
    <header>
      <hgroup>
        <h3><a href="/requests/{request.id}">{request.title}</a></h3>
        <p>"Asked by {companies_text(request.standing.company_count)}"</p>
      </hgroup>
      <StatusBadge status={request.standing.status}/>
    </header>
    <ConditionPanel standing={request.standing}/>
  </li>
}
