// Every published request, so that a customer can add their voice.
import text_search
import widgets/tabs { Panel, Tabs }
import ../../src/requests { Summary }
import ./layout { Shell }
import ./request_card { RequestCard }

table Shelf | label: Str {
  not_yet   | "Not yet"
  accepted  | "Accepted"
}

fn shelf_of(request: Summary) -> Shelf {
  if request.standing.status is :accepted { :accepted } else { :not_yet }
}

fn matches(request: Summary, search: Str) -> Bool {
  text_search.contains(request.title, search)
    or request.asked_titles.any(title => text_search.contains(title, search))
}

view BoardScreen(edit shelf: Shelf = :not_yet, edit search: Text = "") at "/board" in Shell {
  live published = await Server.requests.board()
  live found = @published.filter(request => matches(request, @search.trim()))
  live shown = @found.filter(request => shelf_of(request) == @shelf)

  <title>"The board"</title>
  <header>
    <hgroup>
      <h1>"The board"</h1>
      <p>
        "If you need one of these too, say so. Other customers see how many companies asked, and never which."
      </p>
    </hgroup>
    <input
      class="search"
      type="search"
      aria-label="Search the board"
      placeholder="Search"
      value={edit @search}
    />
  </header>
  <Tabs
    id="shelves"
    aria-label="Requests"
    items={Shelf.all}
    selected={@shelf}
    on.select={@shelf = value}
  >
    view label(tab) {
      "{tab.label} ({@found.count(request => shelf_of(request) == tab)})"
    }
  </Tabs>
  <Panel id="shelves">
    if @shown.is_empty() {
      <p class="empty">
        if @search.is_blank() {
          "There's nothing here yet."
        } else {
          "Nothing here matches that search."
        }
      </p>
    }
    <ul class="cards tiles">
      for request in @shown { <RequestCard request={request}/> }
    </ul>
  </Panel>
}
