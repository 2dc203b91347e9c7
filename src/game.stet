// Answers each line that the player types. It uses no ports.
part notebook_proof, secrecy, undoing

import ./autumn
import ./deposit { Patch }
import ./narration
import ./notebook
import ./orders { Order }
import ./river { River }
import ./summer { Prospector, Summer, Work, tries_ground }

pub type Game {
  seed: u32,
  summer: Summer,
  undo_point: Summer? = none,  // The summer before the last work, if that can be taken back.
  has_gone_home: Bool = false,
}
  claim if @undo_point is some(earlier) { has_same_gold(earlier, @summer) }
  claim if @undo_point is some(earlier) { earlier.you.meals > @summer.you.meals }

// Whether the ground, the pouch and the record of all that the player has found are the same.
spec fn has_same_gold(one: Summer, other: Summer) -> Bool {
  one.field == other.field and one.you.has_found_like(other.you)
}

pub fn Game.new(seed: u32) -> Game { Game { seed, summer: Summer(seed) } }

pub fn Game.is_over(self) -> Bool { @has_gone_home or @summer.is_over() }

pub fn Game.answer(edit self, line: Str) -> Text {
  order = orders.read(line, @summer.field.river) catch mistake { return mistake.advice }
  @obey(order)
}

fn Game.obey(edit self, order: Order) -> Text {
  match action_for(order, @summer.field.river, @summer.you) {
    :say(text) => text
    :work(work) => @work(work)
    :undo => @undo()
    :go_home => {
      @has_gone_home = true
      "You load the mule and turn for home."
    }
  }
}

type Action = say(Text) | work(Work) | undo | go_home

// This is given only what the player knows, so that no order can be steered by hidden gold.
fn action_for(order: Order, river: River, you: Prospector) -> Action {
  match order {
    :go(site) => :work(:walk(site))
    :up => {
      // A stream's own sites come before its branches', so at a fork this keeps to the stream.
      site = river.above(you.site).first() else return :say("The stream begins here.")
      :work(:walk(site))
    }
    :down => {
      site =
        river.sites[you.site].below else return :say("Only the sea lies below. Type home to leave.")
      :work(:walk(site))
    }
    :pan(patch) => :work(:pan(patch else least_panned(you)))
    :stake => :work(:stake)
    :build => :work(:build)
    :dig(days) => :work(:dig(days))
    :trench => :work(:trench)
    :shaft => :work(:shaft)
    :mine(days) => :work(:mine(days))
    :look => :say(look_around(river, you))
    :map => :say(with_status(notebook.map(river, you), river, you))
    :notes => :say(notebook.notes(river, you))
    :help => :say(narration.help())
    :undo => :undo
    :home => :go_home
  }
}

fn least_panned(you: Prospector) -> Patch {
  here = you.samples_at(you.site)
  Patch.all.min_by(patch => here.count(sample => sample.patch == patch))
    else panic("there are patches")
}

fn Game.work(edit self, work: Work) -> Text {
  claim self == old self or @summer.you.meals < old @summer.you.meals
  claim if @summer.you.meals < old @summer.you.meals {
    if work is :walk(_) | :stake | :build | :shaft {
      @undo_point == old @summer
    } else {
      @undo_point is none
    }
  }

  // The player can't forget what the ground showed, so taking that back would make it free.
  undo_point: Summer? = if tries_ground(work) { none } else { @summer }
  @summer.perform(work) catch reason { return narration.refusal(reason, @summer.you) }
  @undo_point = undo_point
  river = @summer.field.river
  with_status(narration.outcome(river, @summer.you, work), river, @summer.you)
}

fn Game.undo(edit self) -> Text {
  // No gold goes back in the ground, and nothing that the player has found is struck out.
  claim has_same_gold(@summer, old @summer)

  // It goes back one piece of work, and no further. If it's refused, nothing changes.
  claim if old @undo_point is some(earlier) { @summer == earlier } else { self == old self }
  claim @undo_point is none

  @summer = @undo_point.take() else return narration.nothing_to_undo
  "You think better of it.\n{@look()}"
}

pub fn Game.look(self) -> Text { look_around(@summer.field.river, @summer.you) }

fn look_around(river: River, you: Prospector) -> Text {
  with_status(narration.surroundings(river, you), river, you)
}

fn with_status(text: Str, river: River, you: Prospector) -> Text {
  if you.is_out_of_food() {
    return "{text}\nThat was the last of your provisions. It's time to go home."
  }

  "{text}\n{narration.status(river, you)}"
}

pub fn Game.ending(self) -> Text {
  "{autumn.report(Summer(@seed), @summer)}\n\nTo try this river again, run with --seed {@seed}"
}
