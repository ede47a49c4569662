// The lobby, where visitors wait in line.
import browser
import ./art/people { Figure }
import ./carrying
import ./day
import ./game { Visitor, lobby_capacity }
import ./picking

pub view Lobby() {
  <section
    class="lobby"
    class.crowded={day.game.lobby.size >= lobby_capacity - 2}
    aria-label="Lobby"
  >
    <Counter/>
    <div class="line">
      for place in 0..lobby_capacity {
        <span class="spot" style.--place="{place}" aria-hidden="true">"{place + 1}"</span>
      }
      <span class="door" class.boarded={day.is_building} style.--place="{lobby_capacity}">
        <span>
          if day.is_building { "Works" } else { "Max. {lobby_capacity}" }
        </span>
      </span>
      for place, visitor in day.game.lobby { <InLine visitor={visitor} place={place}/> }
    </div>
  </section>
}

// A pointer picks a visitor as it goes down. The click that ends a drag would pick them again after
// they've been sent, so only a key's click, whose count is 0, picks anyone.
view InLine(visitor: Visitor, place: Int) {
  <button
    id="visitor-{visitor.id}"
    class="plain visitor"
    style.--place="{place}"
    aria-label="Visitor {place + 1}, with {visitor.form.words()}"
    aria-pressed={day.at_desk?.id == visitor.id}
    class.lifted={carrying.lifted?.id == visitor.id}
    on.click={if event.click_count == 0 { picking.pick(visitor.id) }}
    on.pointerdown={carrying.grab(visitor_under(event)?.id else visitor.id, event)}
    on.pointermove={carrying.follow(event)}
  >
    <Figure visitor={visitor}/>
  </button>
}

// A browser may hand a finger's press to a button that's only near it.
fn visitor_under(press: PointerEvent) -> Visitor? {
  pressed = try document.element_from_point(press.client_x, press.client_y)?.closest(".visitor")
  day.game.lobby.first_where(visitor => pressed.id == "visitor-{visitor.id}")
}

view Counter() {
  <svg class="counter" viewBox="0 0 150 110" preserveAspectRatio="xMaxYMax meet" aria-hidden="true">
    <g stroke="currentColor" stroke-width="1.5" stroke-linejoin="round" stroke-linecap="round">
      <path d="M46 64a24 22 0 0 1 48 0z" fill="#a8322a"/>
      <circle cx="70" cy="29" r="16" fill="#e8b48a"/>
      <path d="M54 22 51 7h37l-2 10 9 5z" fill="#a8322a"/>
      <path d="M64 29h6m6 0h6M69 38h8"/>
      <path d="M10 64V34h26v30zm0-6h26m-26-6h26m-26-6h26m-26-6h26" fill="#fbf5e4"/>
      <path d="M110 64a11 11 0 0 1 22 0zm11-11v-4m-3 0h6" fill="#e3b955"/>
      <path d="M6 70h138v39H6zM2 64h146v6H2z" fill="#7a4a32"/>
      <rect x="24" y="79" width="102" height="20" rx="2" fill="#e3b955"/>
    </g>
    <text x="75" y="93.5" text-anchor="middle" fill="currentColor">"DIRECTIONS"</text>
  </svg>
}
