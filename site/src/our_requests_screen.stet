// A customer's first screen, which lists what their company has asked for.
import icons { Icon }
import ../../src/requests
import ./layout { Shell }
import ./request_card { RequestCard }

view OurRequestsScreen() at "/requests" in Shell {
  live ours = await Server.requests.ours()

  // This is the order in which `Status` is declared. Within a status, the newest stays first.
  live by_status = @ours.sorted_by(it => Int(it.standing.status))

  <title>"Our requests"</title>
  <header>
    <hgroup>
      <h1>"Our requests"</h1>
      <p>"What you and your colleagues have asked for, and where each one stands."</p>
    </hgroup>
    <a class="button primary" href="/ask"><Icon name={icons.plus}/>"Ask for something"</a>
  </header>
  if @ours.is_empty() {
    <p class="empty">
      "Nobody at your company has asked for anything yet. What would make your work easier?"
    </p>
  }
  <ul class="cards tiles">
    for request in @by_status { <RequestCard request={request}/> }
  </ul>
}
