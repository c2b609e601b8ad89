// A team in one edition: its squad and its saved formations.
import json { Json }
import sql { Row }
import ./formation { Duty, Formation }
import ./lineup { ids_are_below, only_gained_placeholders }
import ./player { Squad, is_real }

pub type Kind = club | national
pub Kind is Json
pub Kind is Row

pub data Team {
  id: Int,
  name: Text,
  kind: Kind,
  squad: Squad = Squad(),
  formations: Map<Text, Formation> = Map(),
}

pub fn Team.real_player_count(self) -> Int {
  @squad.count((_, member) => not member.is_placeholder)
}

pub spec fn Team.is_sound(self) -> Bool {
  every _, saved in @formations { saved.is_sound(@squad) }
}

// The shape is the same. Each starter who can stay has kept their slot, unless they're a
// placeholder and a real player has it. Each real player who still starts has kept their duties.
spec fn is_undisturbed(squad: Squad, before: Formation, after: Formation) -> Bool {
  (every i in 0..11 {
    after.slots[i].position == before.slots[i].position
      and if player.can_play(squad, before.slots[i].player_id, before.slots[i].position)
          and (every j in 0..i { before.slots[j].player_id != before.slots[i].player_id }) {
            after.slots[i].player_id == before.slots[i].player_id
              or (not is_real(squad, before.slots[i].player_id)
                and is_real(squad, after.slots[i].player_id))
          }
  })
    and every duty: Duty {
      if is_real(squad, before.duties.holder(duty))
          and after.has_starter(before.duties.holder(duty)) {
        after.duties.holder(duty) == before.duties.holder(duty)
      }
    }
}

// Wherever a starter was replaced, each reserve who could play there has a lower rating than the
// replacement, or has the same and was entered later.
spec fn has_best_replacements(squad: Squad, before: Formation, after: Formation) -> Bool {
  every id, member in squad {
    every i in 0..11 {
      if not member.is_placeholder
          and member.positions.has(before.slots[i].position)
          and after.slots[i].player_id != before.slots[i].player_id
          and not after.has_starter(id) {
        squad.get(after.slots[i].player_id) is some(chosen)
          and not chosen.is_placeholder
          and (chosen.rating > member.rating
            or (chosen.rating == member.rating and after.slots[i].player_id < id))
      }
    }
  }
}

// Each duty that a placeholder had, or someone who has left the lineup, has gone to its heir.
spec fn has_best_heirs(squad: Squad, before: Formation, after: Formation) -> Bool {
  every duty: Duty {
    (is_real(squad, before.duties.holder(duty)) and after.has_starter(before.duties.holder(duty)))
      or formation.is_heir(squad, after.slots, duty, after.duties.holder(duty))
  }
}

// Call this after any change to the squad. New placeholders are numbered from `next_id`.
pub fn Team.repair(edit self, edit next_id: Int) {
  require @squad.all((id, _) => id < next_id)
  require @formations.all((_, saved) => saved.has_one_goalkeeper())
  claim @is_sound()
  claim @id == old @id and @kind == old @kind

  // No real player joins, leaves or changes, and every placeholder that's left is in a lineup.
  claim every id, member in old @squad { member.is_placeholder or @squad.get(id) == some(member) }
  claim every id, member in @squad {
    if member.is_placeholder {
      any _, saved in @formations { saved.has_starter(id) }
    } else {
      (old @squad).has(id)
    }
  }

  claim every name, _ in @formations { (old @formations).has(name) }
  claim every name, before in old @formations {
    @formations.get(name) is some(after)
      and is_undisturbed(old @squad, before, after)
      and has_best_replacements(old @squad, before, after)
      and has_best_heirs(old @squad, before, after)
  }

  var repaired = Map<Text, Formation>()
  for name, saved in @formations {
    invariant ids_are_below(@squad, next_id) and only_gained_placeholders(old @squad, @squad)
    invariant every _, done in repaired { done.is_sound(@squad) }
    invariant every done, before in @formations {
      _rest.has(done)
        or (repaired.get(done) is some(after)
          and is_undisturbed(old @squad, before, after)
          and has_best_replacements(old @squad, before, after)
          and has_best_heirs(old @squad, before, after))
    }

    spec earlier = @squad
    rebuilt = rebuild(edit @squad, edit next_id, saved)

    // This formation's new placeholders don't spoil those that were repaired before it.
    prove every _, done in repaired { done.is_sound(@squad) } by {
      stays_sound(earlier, @squad, done)
    }

    proof ignores_placeholders(old @squad, earlier, saved, rebuilt)
    repaired[name] = rebuilt
  }

  @formations = repaired
  @drop_idle_placeholders()
}

fn rebuild(edit squad: Squad, edit next_id: Int, saved: Formation) -> Formation {
  proved require ids_are_below(squad, next_id) and saved.has_one_goalkeeper()
  claim ids_are_below(squad, next_id) and only_gained_placeholders(old squad, squad)
  claim result.is_sound(squad)
  claim is_undisturbed(old squad, saved, result) and has_best_replacements(old squad, saved, result)
  claim has_best_heirs(old squad, saved, result)

  formation.build(edit squad, edit next_id, saved.as_plan())
}

// A repair is judged by the real players, whichever placeholders had been added before it.
proof fn ignores_placeholders(first: Squad, later: Squad, before: Formation, after: Formation) {
  require only_gained_placeholders(first, later)
  require is_undisturbed(later, before, after) and has_best_replacements(later, before, after)
  require has_best_heirs(later, before, after)
  claim is_undisturbed(first, before, after) and has_best_replacements(first, before, after)
  claim has_best_heirs(first, before, after)
}

proof fn stays_sound(before: Squad, after: Squad, saved: Formation) {
  require saved.is_sound(before) and only_gained_placeholders(before, after)
  claim saved.is_sound(after)
}

fn Team.drop_idle_placeholders(edit self) {
  proved require @is_sound()
  claim @is_sound() by {
    prove every _, saved in @formations { lineup.is_playable(@squad, saved.slots) }
    prove every _, saved in @formations { lineup.needs_its_placeholders(@squad, saved.slots) }
  }

  @squad.retain((id, member) => {
    not member.is_placeholder or @formations.any((_, saved) => saved.has_starter(id))
  })
}
