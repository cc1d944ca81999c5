// The first screen, which lists the discussions.
import icons { Icon }
import widgets/relative_time { RelativeTime }
import widgets/tabs
import ../../src/cues
import ../../src/lobby { Listing, Search, Shelf }
import ./chair_row { SeatFigure }
import ./layout { Shell }
import ./writing { Passage, Phrase, Quoted }

view LobbyScreen(
  edit shelf: Shelf = :open,
  edit search: Search = "",
  edit before: Text? = none,
) at "/" in Shell {
  live found = await Server.lobby.page(@shelf, @search, @before)
  live ready_chairs = await Server.cues.mine()

  <main class="flow">
    <header>
      <hgroup>
        <h1>"Discussions"</h1>
        <p>"Four people write while everyone else reads along. Anyone can line up for a chair."</p>
      </hgroup>
      <a class="button primary" href="/new"><Icon name={icons.plus}/>"Open a topic"</a>
    </header>
    for ready in @ready_chairs {
      <a class="cue" href="/discussions/{ready.discussion_id}">
        <Icon name={icons.armchair}/>
        <span>"It’s your turn in " <Quoted text={ready.title}/></span>
        <Icon name={icons.arrow_right}/>
      </a>
    }
    <div class="row">
      <tabs.Tabs
        id="shelves"
        aria-label="Which discussions"
        items={Shelf.all}
        selected={@shelf}
        on.select={
          @shelf = value
          @before = none
        }
      >
        view label(choice) { {shelf_name(choice)} }
      </tabs.Tabs>
      <input
        class="end search"
        type="search"
        aria-label="Search topics"
        placeholder="Search topics"
        maxlength="120"
        value={edit @search}
        on.input={@before = none}
      />
    </div>
    <tabs.Panel id="shelves">
      if @found.listings.is_empty() {
        <p class="empty">{why_empty(@shelf, is_searching: not @search.is_blank())}</p>
      }
      <ul class="listings">
        for listing in @found.listings { <ListingCard listing={listing}/> }
      </ul>
    </tabs.Panel>
    <div class="row">
      if @before is not none { <button on.click={@before = none}>"Newest"</button> }
      if @found.next is some(next) {
        <button class="end" on.click={@before = next}>"Older"</button>
      }
    </div>
  </main>
}

table shelf_name(shelf: Shelf) -> Str {
  :open   => "Open"
  :mine   => "Yours"
  :closed => "Closed"
}

table why_empty(shelf: Shelf, is_searching: Bool) -> Str {
  _       | true => "No topic here has those words."
  :open   | _    => "Nothing is being discussed. Open a topic to set out four chairs."
  :mine   | _    => "Discussions that you host, line up for or have sat in will be here."
  :closed | _    => "No discussion has closed yet."
}

view ListingCard(listing: Listing) {
  <li class="card listing">
    <div class="chairs dark">
      for seat in listing.seats { <SeatFigure seat={seat}/> }
    </div>
    <div class="stack">
      <h2><a href="/discussions/{listing.id}"><Passage text={listing.title}/></a></h2>
      <small class="muted">
        "Hosted by " <Phrase text={listing.host}/> " · active "
        <RelativeTime at={listing.active_at} is_past={true}/>
      </small>
      <p class="excerpt"><Passage text={listing.excerpt}/></p>
      <div class="row"><Badges listing={listing}/></div>
    </div>
  </li>
}

view Badges(listing: Listing) {
  live empty_chairs = listing.seats.count(it => it.occupant is none)

  match listing.standing {
    :seated(chair) => <span class="badge primary">"You’re in chair {chair}"</span>
    :in_line(place) => <span class="badge primary">"You’re number {place} in line"</span>
    :audience => {}
  }
  <span class="badge">{listing.post_count.with_noun("post", "posts")}</span>
  if listing.new_post_count > 0 {
    <span class="badge warning">"{listing.new_post_count} new"</span>
  }
  if listing.is_closed {
    <span class="badge">"Closed"</span>
  } else if listing.line_size > 0 {
    <span class="badge">"{listing.line_size} in line"</span>
  } else if @empty_chairs > 0 {
    <span class="badge success">{@empty_chairs.with_noun("empty chair", "empty chairs")}</span>
  }
}
