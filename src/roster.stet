// Everyone who has joined. A player stays on the roster after disconnecting.
import shared_state { Table, Visitor }
import ./counter
import ./grain { Grain, PlayerId }
import ./pouch { Pouch }

const max_players = 10_000

// After this many ticks without dropping a seed, a player may lose their place to a newcomer.
const ticks_until_lapsed = 7200

// Everyone sees a name, so it can't hold anything that would pass for other output.
pub type Name = Text where is_name(it)

fn is_name(text: Str) -> Bool {
  1 <= text.size <= 16
    and text[0] is 'a'..='z'
    and text.bytes.all(byte => byte is 'a'..='z' | '0'..='9' | '_')
}

pub type Player {
  pub readonly name: Name,
  last_drop_tick: Size,  // when they joined, until the game accepts a drop of theirs
  pub readonly score: Int = 0,
  pub readonly wins: Int = 0,
  pub readonly pouch: Pouch = Pouch(),

  // Of their drops that were answered with "ok", the latest to have landed. Anyone may see it.
  pub readonly last_landed: Grain? = none,
}

pub fn Player.has_lapsed(self, tick: Size) -> Bool { tick - @last_drop_tick >= ticks_until_lapsed }

pub type Roster {
  players: Table<PlayerId, Player> = Table(),
  ids: Table<Text, PlayerId> = Table(),
  next_id: PlayerId = 1,
}
  // No id is given twice, so a connection whose player was forgotten never becomes someone else's.
  claim every id: PlayerId {
    if @players.has(id) { id < @next_id }
  }
  claim every method { @keeps_identities(old self) }
  claim every name: Text {
    if @ids.get(name) is some(id) { @players.get(id)?.name == name }
  }
  claim every id: PlayerId {
    if @players.get(id) is some(player) { @ids.get(player.name) == id }
  }

spec fn Roster.keeps_identities(self, before: Roster) -> Bool {
  @next_id >= before.next_id and every id: PlayerId {
    if id < before.next_id and @players.get(id) is some(player) {
      before.players.get(id) is some(was) and player.name == was.name
    }
  }
}

pub fn Roster.new() -> Roster { Roster {} }

pub fn Roster.visit_tables(edit self, edit visitor: Visitor) {
  @players.visit(edit visitor)
  @ids.visit(edit visitor)
}

pub fn Roster.get(self, id: PlayerId) -> read Player? { @players.get(id) }

pub fn Roster.has_name(self, name: Str) -> Bool { @ids.has(name) }

pub fn Roster.is_full(self) -> Bool { @players.size() >= max_players }

pub fn Roster.add(edit self, name: Name, tick: Size) -> PlayerId {
  require not @has_name(name) and not @is_full()

  id = @next_id
  @next_id += 1
  @players.put(id, Player { name, last_drop_tick: tick })
  @ids.put(name, id)
  id
}

fn Roster.first_to_go(self, tick: Size, is_spared: pure fn(PlayerId) -> Bool) -> PlayerId? {
  claim if result is some(id) {
    @get(id) is some(leaver) and leaver.has_lapsed(tick) and not is_spared(id)
  }

  // Fewest wins goes first, then the lowest score, and then the earliest to join.
  claim every other: PlayerId {
    if @get(other) is some(player) and player.has_lapsed(tick) and not is_spared(other) {
      result is some(id)
        and @get(id) is some(leaver)
        and (leaver.wins, leaver.score, id) <= (player.wins, player.score, other)
    }
  }

  lapsed = @players.keys_where((_, player) => player.has_lapsed(tick))
  prove every id in lapsed { @players.get(id) is some(player) and player.has_lapsed(tick) }
  prove every id: PlayerId {
    if @players.get(id) is some(player) and player.has_lapsed(tick) { lapsed.has(id) }
  }

  exposed = lapsed.filter(id => not is_spared(id))
  exposed.min_by(id => (@players.at(id).wins, @players.at(id).score, id))
}

// Forgets one of the lapsed players who aren't spared, and returns who that was.
pub fn Roster.make_room(edit self, tick: Size, is_spared: pure fn(PlayerId) -> Bool) -> PlayerId? {
  claim if result is some(id) { @get(id) is none }
  claim every id: PlayerId {
    if is_spared(id) { identical(@get(id), (old self).get(id)) }
  }

  claim every id: PlayerId {
    identical(@get(id), (old self).get(id))
      or (@get(id) is none and (old self).get(id) is some(player) and player.has_lapsed(tick))
  }

  leaver = try @first_to_go(tick, is_spared)
  @ids.remove(@players.at(leaver).name)
  @players.remove(leaver)
  leaver
}

pub fn Roster.put_off_lapsing(edit self, id: PlayerId, tick: Size) {
  claim (old self).get(id) is some(was) and @get(id) == Player { ..was, last_drop_tick: tick }
  claim every other: PlayerId { other == id or @get(other) == (old self).get(other) }

  @players.at_to_edit(id).last_drop_tick = tick
}

pub spec fn Roster.last_landed(self, id: PlayerId) -> Grain? { @get(id)?.last_landed }

pub spec fn Player.with_last_landed(self, seed: Grain) -> Player {
  Player { ..self, last_landed: seed }
}

pub fn Roster.set_last_landed(edit self, seed: Grain) {
  proved require @get(seed.owner) is not none
  claim never panics
  claim (old self).get(seed.owner) is some(was) and @get(seed.owner) == was.with_last_landed(seed)
  claim every other: PlayerId { other == seed.owner or @get(other) == (old self).get(other) }

  @players.at_to_edit(seed.owner).last_landed = seed
}

pub fn Roster.id_of(self, name: Str) -> PlayerId? {
  claim every id: PlayerId { (result == id) == (@get(id)?.name == name) }

  @ids.get(name)
}

// Apart from `last_landed`, the player is as they were `before`, but with one seed fewer if they
// owed one.
pub spec fn Roster.has_paid(self, before: Roster, id: PlayerId, owes: Bool, now: Int) -> Bool {
  was = before.get(id) else return not owes and @get(id) is none
  @get(id) is some(player)
    and player == Player { ..was, pouch: player.pouch, last_landed: player.last_landed }
    and if owes {
      Size.of(now) is some(tick) and player.pouch.seeds(tick) == was.pouch.seeds(tick) - 1
    } else {
      player.pouch == was.pouch
    }
}

pub fn Roster.spend_seed(edit self, id: PlayerId, tick: Size) {
  proved require @get(id) is some(player) and player.pouch.seeds(tick) > 0
  claim never panics except [counter.tick_after]
  claim every other: PlayerId { @has_paid(old self, other, other == id, tick) }
  claim every other: PlayerId { @last_landed(other) == (old self).last_landed(other) }

  @players.at_to_edit(id).pouch.spend(tick)
}

// Gives each player a point for each square of their territory.
pub fn Roster.add_scores(edit self, territories: Map<PlayerId, Int>) {
  proved require every id, _ in territories { @get(id) is not none }
  claim never panics except [counter.add]
  claim every id: PlayerId {
    if (old self).get(id) is some(before) {
      @get(id) is some(after)
        and after.score == before.score + (territories.get(id) else 0)
        and after == Player { ..before, score: after.score }
    } else {
      @get(id) is none
    }
  }

  for id, area in territories {
    edit player = @players.at_to_edit(id)
    player.score = counter.add(player.score, area)
  }
}

// The player has scored, and nobody has scored more.
pub spec fn Roster.is_top_scorer(self, id: PlayerId) -> Bool {
  @get(id) is some(player) and player.score > 0 and every other: PlayerId {
    if @get(other) is some(rival) { rival.score <= player.score }
  }
}

fn Roster.everyone(self) -> Set<PlayerId> {
  claim never panics
  claim every id: PlayerId { result.has(id) == (@get(id) is not none) }

  ids = @players.keys_where((_, _) => true)
  prove every id in ids { @players.get(id) is not none }
  prove every id: PlayerId {
    if @players.get(id) is not none { ids.has(id) }
  }

  Set.of(ids)
}

pub fn Roster.top_score(self) -> Int {
  claim never panics
  claim every id: PlayerId {
    @is_top_scorer(id) == (result > 0 and @get(id)?.score == result)
  }

  var top = 0
  ids = @everyone()
  for id in ids {
    invariant top == 0 or any other: PlayerId { @get(other)?.score == top }
    invariant every other: PlayerId {
      if @get(other) is some(player) { _rest.has(other) or player.score <= top }
    }

    top = max(top, @players.at(id).score)
  }

  top
}

pub fn Roster.top_scorers(self) -> Set<PlayerId> {
  claim never panics
  claim every id: PlayerId { result.has(id) == @is_top_scorer(id) }

  top = @top_score()
  Set.of(@everyone().keys().filter(id => top > 0 and @get(id)?.score == top))
}

pub fn Roster.award_wins(edit self) {
  claim never panics except [counter.add]
  claim every id: PlayerId {
    if (old self).get(id) is some(before) {
      @get(id) is some(after)
        and after.wins == before.wins + (if (old self).is_top_scorer(id) { 1 } else { 0 })
        and after == Player { ..before, wins: after.wins }
    } else {
      @get(id) is none
    }
  }

  winners = @top_scorers()
  for id in winners {
    invariant every other: PlayerId {
      if (old self).get(other) is some(before) {
        @players.get(other) is some(after)
          and after.wins
            == before.wins + (if winners.has(other) and not _rest.has(other) { 1 } else { 0 })
          and after == Player { ..before, wins: after.wins }
      } else {
        @players.get(other) is none
      }
    }

    edit player = @players.at_to_edit(id)
    player.wins = counter.add(player.wins, 1)
  }
}

// Everyone is as they were `before`, but with no points and a full pouch.
pub spec fn Roster.is_reset_from(self, before: Roster) -> Bool {
  every id: PlayerId { @get(id) == before.get(id).map(was => was.reset()) }
}

spec fn Player.reset(self) -> Player {
  claim every tick: Size { result.pouch.seeds(tick) == 3 }

  Player { ..self, score: 0, pouch: Pouch() }
}

pub fn Roster.start_round(edit self) {
  claim never panics
  claim @is_reset_from(old self)

  ids = @everyone()
  for id in ids {
    invariant every other: PlayerId {
      was = (old self).get(other)
      @players.get(other) == if _rest.has(other) { was } else { was.map(player => player.reset()) }
    }

    edit player = @players.at_to_edit(id)
    player.score = 0
    player.pouch = Pouch()
  }
}

// The highest first, and ties by name. A player whose `measure` is none is left out.
pub fn Roster.ranking(self, measure: fn(Player) -> Int?) -> List<PlayerId> {
  var rows = List<(Int, Text, PlayerId)>()
  @players.each((id, player) => {
    if measure(player) is some(amount) { rows.push((-amount, player.name, id)) }
  })

  rows.sort()
  rows.map(row => row.2)
}
