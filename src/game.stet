// A game in progress, which takes a line and answers it. It uses no ports.
import ./ending
import ./events { Refusal }
import ./narrator
import ./orders
import ./parts { Part }
import ./references { Focus }
import ./replies
import ./scenery
import ./sentence { Confusion, Sentence }
import ./turn { Action }
import ./understanding
import ./weather { Weather }
import ./wording { clock }
import ./world { World }

// An action that was played, and the world before it.
data HistoryEntry { before: World, action: Action }

pub type Game {
  pub readonly world: World,
  history: List<HistoryEntry> = [],
  refused: Action? = none,  // The latest action that was refused, until one is played or undone.
  pub readonly focus: Focus = Focus.new(),
  pub readonly is_over: Bool = false,
}
  // It would be refused again, since the world hasn't changed.
  claim if @refused is some(action) { is_refused(@world, action) }

fn is_refused(world: World, action: Action) -> Bool {
  _ = turn.play(world, action) catch _ { return true }
  false
}

pub fn Game.new(weather: Weather = :fair) -> Game { Game { world: World.new(weather) } }

pub fn Game.opening(self) -> Text {
  warning = if @world.weather is :fair { "" } else { "\n\n{@world.weather.report()}" }
  "{scenery.opening}{warning}\n\n{scenery.surroundings(@world)}\n\n{scenery.inventory(@world)}\n\nType HELP for the commands."
}

// The line that stands in for a prompt.
pub fn Game.status(self) -> Text {
  shortfall = @world.shortfall()
  score = if shortfall == 0 {
    "one good PULL would do it"
  } else {
    "the mud is winning by {shortfall}kg"
  }

  "[{clock(@world.now)}, and {score}]"
}

pub fn Game.respond(edit self, line: Str) -> Text {
  // A line that's misunderstood or refused costs nothing.
  claim if sentence.parse failed _ or Game.obey failed _ { @stands_as(old self) }

  // No action is played unless it was found to account for the sentence that was read. HINT
  // only rehearses its actions on a copy, and `obey` claims that it changes nothing.
  claim before turn.play(_, action) {
    last sentence.parse returned said
      and (said.verb is :hint or understanding.confirm(said, action, _) returned _)
  }

  @obey(sentence.parse(line, @focus.context(@world.stock))) catch problem {
    match problem {
      Confusion(confusion) => confusion.reply_in(@world.weather)
      Refusal(refusal) => narrator.explain(refusal, @world)
    }
  }
}

// All is the same, except perhaps what "it" and AGAIN mean.
spec fn Game.stands_as(self, before: Game) -> Bool {
  @world == before.world and @history == before.history and @is_over == before.is_over
}

spec fn Game.is_one_entry_after(self, before: Game) -> Bool {
  @history.last() is some(entry)
    and entry.before == before.world
    and @history[..@history.size - 1] == before.history
}

// What was last dug with, or none for bare hands.
fn Game.latest_spade(self) -> Part? {
  :dig(tool) = (try @history.last_where(entry => entry.action is :dig(_))).action else return none
  tool
}

fn Game.obey(edit self, said: Sentence) -> Text {
  // Only for other proofs.
  claim if fails { @stands_as(old self) }

  // It costs nothing to look, to ask, or to be told that something can't be done.
  claim if said.verb is :look | :inventory | :weather | :help | :hint | :shout | :eat | :wear
      | :make {
    @stands_as(old self)
  }

  claim if said.verb is :walk and (old @world).shortfall() > 0 { @stands_as(old self) }

  // Nor does it cost anything to repeat what was refused.
  claim if said.verb is :again and old @refused is not none { @stands_as(old self) }

  // Apart from UNDO and WAIT FOR, whatever changes the game without ending it takes one minute.
  claim if said.verb is not :undo and not @is_over {
    @stands_as(old self)
      or @world.now == (old @world).now + 1
      or (@history.last()?.action is some(:wait_for(_))
        and (said.verb is :again or (said.verb is :wait and said.says("for"))))
  }

  // However long it took, it adds just one entry to the history, which holds the world as it was.
  claim if said.verb is not :undo | :quit { @stands_as(old self) or @is_one_entry_after(old self) }

  // UNDO takes off one entry, and puts back the world that it holds.
  claim if succeeds and said.verb is :undo and not (old @history).is_empty() {
    (old self).is_one_entry_after(self)
  }

  @focus.note_sentence(said, @world.stock)
  match said.verb {
    :again => @again(said)
    :undo => @undo(said)
    :quit => @quit(said)
    else => replies.answer(said, @world) else @act(said, orders.action(said, @latest_spade()))
  }
}

fn Game.act(edit self, said: Sentence, action: Action) -> Text {
  // Only for other proofs.
  claim if succeeds and not @is_over and action is not :wait_for(_) {
    @world.now == (old @world).now + 1
  }

  claim if succeeds {
    @is_one_entry_after(old self) and @history.last()?.action == action
  }

  understanding.confirm(said, action, @world.stock)
  played = turn.play(@world, action) catch refusal {
    @refused = action
    fail refusal
  }

  @refused = none
  @focus.note_played(action)
  @history.push(HistoryEntry { before: replace(edit @world, played.world), action })
  @is_over = @world.exit is not none
  var paragraphs = played.events.map(event => narrator.tell(event, @world))
  if @is_over { paragraphs.push(ending.closing_paragraph(@world)) }
  if @is_over and @world.weather is :fair { paragraphs.push(ending.postscript) }
  paragraphs.join("\n\n")
}

fn Game.again(edit self, said: Sentence) -> Text {
  latest = @refused else @history.last()?.action else return "You haven't done anything yet."
  @act(said, orders.again(said, latest))
}

fn Game.undo(edit self, said: Sentence) -> Text {
  understanding.confirm_bare(said)
  entry = @history.pop() else return "There's nothing to undo, short of the footpath."
  @world = entry.before
  @refused = none
  "On second thoughts, it's still {clock(@world.now)} and you never did that."
}

fn Game.quit(edit self, said: Sentence) -> Text {
  understanding.confirm_bare(said)
  @is_over = true
  "You are, for all anyone knows, still there."
}
