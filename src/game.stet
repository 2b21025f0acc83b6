// A game in progress, which takes a line and answers it. It uses no ports.
import ./ending
import ./events { Refusal }
import ./hints
import ./narrator
import ./orders
import ./parts { Part }
import ./references { Focus }
import ./scenery
import ./sentence { Confusion, Sentence }
import ./turn { Action }
import ./understanding
import ./weather { Weather }
import ./wording { clock }
import ./world { World }

fn help(weather: Weather) -> Text {
  dig = if weather is :frost { "" } else { "DIG (WITH something), " }
  """
    Each of these takes a minute:
      TAKE something (WITH a tool), DROP it or STAND ON it
      BEND, STRAIGHTEN, EXTEND, COLLAPSE, ROLL, UNROLL or LOOP something
      TIE one thing TO another (WITH a cord, if neither of them is one)
      WEDGE one thing INTO another, or TWIST one thing ROUND another
      EXTEND one thing WITH another, by whichever joint is handiest
      REVERSE a contraption, to hold it by the other end
      UNTIE one thing (FROM another), or DISMANTLE a whole contraption
      {dig}PULL at your boot, or LEVER it WITH something
      HOOK something solid WITH a tool, to haul yourself out
      WAIT, do the same AGAIN, or GIVE UP and wait as long as it takes
    This lasts until the one you name arrives:
      WAIT FOR the ewe, the wind, the spaniel or the tractor
    These take no time:
      LOOK, INVENTORY, EXAMINE something, WEATHER, HINT, UNDO, HELP, QUIT
    To choose the day, start the game with --weather fair, gale, rain or frost.
    """
}

// An action that was played, and the world before it.
data Step { before: World, action: Action }

pub type Game {
  pub readonly world: World,
  history: List<Step> = [],
  refused: Action? = none,  // The latest action that was refused, until one is played or undone.
  pub readonly focus: Focus = Focus.new(),
  pub readonly is_over: Bool = false,
}
  // It would be refused again, since the world hasn't changed.
  claim if @refused is some(action) { is_refused(@world, action) }

fn is_refused(world: World, action: Action) -> Bool {
  _ = turn.play(world, action) catch _ { return true }
  false
}

pub fn Game.new(weather: Weather = :fair) -> Game { Game { world: World.new(weather) } }

pub fn Game.opening(self) -> Text {
  warning = if @world.weather is :fair { "" } else { "\n\n{@world.weather.report()}" }
  "{scenery.opening}{warning}\n\n{scenery.surroundings(@world)}\n\n{scenery.inventory(@world)}\n\nType HELP for the commands."
}

// The line that stands in for a prompt.
pub fn Game.status(self) -> Text {
  shortfall = @world.shortfall()
  score = if shortfall == 0 {
    "one good PULL would do it"
  } else {
    "the mud is winning by {shortfall}kg"
  }

  "[{clock(@world.now)}, and {score}]"
}

pub fn Game.respond(edit self, line: Str) -> Text {
  // A line that's misunderstood or refused costs nothing.
  claim if sentence.parse failed _ or Game.obey failed _ { @stands_as(old self) }

  // No action is played unless it was found to account for the sentence that was read. HINT
  // only rehearses its actions on a copy, and `obey` claims that it changes nothing.
  claim before turn.play(_, action) {
    last sentence.parse returned said
      and (said.verb is :hint or understanding.confirm(said, action, _) returned _)
  }

  @obey(sentence.parse(line, @focus.context(@world.stock))) catch problem {
    match problem {
      Confusion(confusion) => confusion.reply_in(@world.weather)
      Refusal(refusal) => narrator.explain(refusal, @world)
    }
  }
}

// All is the same, except perhaps what "it" and AGAIN mean.
spec fn Game.stands_as(self, before: Game) -> Bool {
  @world == before.world and @history == before.history and @is_over == before.is_over
}

spec fn Game.is_one_step_after(self, before: Game) -> Bool {
  @history.last() is some(step)
    and step.before == before.world
    and @history[..@history.size - 1] == before.history
}

// What was last dug with, or none for bare hands.
fn Game.latest_spade(self) -> Part? {
  :dig(tool) = (try @history.last_where(step => step.action is :dig(_))).action else return none
  tool
}

fn Game.obey(edit self, said: Sentence) -> Text {
  claim if fails { @stands_as(old self) }

  // It costs nothing to look, to ask, or to be told that something can't be done.
  claim if said.verb is :look | :inventory | :weather | :help | :hint | :shout | :eat | :wear
      | :make {
    @stands_as(old self)
  }

  claim if said.verb is :walk and (old @world).shortfall() > 0 { @stands_as(old self) }

  // Nor does it cost anything to repeat what was refused.
  claim if said.verb is :again and old @refused is not none { @stands_as(old self) }

  // Apart from UNDO and WAIT FOR, whatever changes the game without ending it takes one minute.
  claim if said.verb is not :undo and not @is_over {
    @stands_as(old self)
      or @world.now == (old @world).now + 1
      or (@history.last()?.action is some(:wait_for(_))
        and (said.verb is :again or (said.verb is :wait and said.says("for"))))
  }

  // However long it took, it adds just one step to the history, which holds the world as it was.
  claim if said.verb is not :undo | :quit { @stands_as(old self) or @is_one_step_after(old self) }

  // UNDO takes off one step, and puts back the world that it holds.
  claim if succeeds and said.verb is :undo and not (old @history).is_empty() {
    (old self).is_one_step_after(self)
  }

  @focus.note_sentence(said, @world.stock)
  match said.verb {
    :look => match said.objects.first() {
      none => scenery.surroundings(@world)
      some(:part(part)) => scenery.part_in_detail(@world, part)
      some(:landmark(landmark)) => scenery.landmark_in_detail(@world, landmark)
      some(:passer(passer)) => scenery.passer_in_detail(@world, passer)
    }
    :inventory => scenery.inventory(@world)
    :weather => @world.weather.report()
    :help => help(@world.weather)
    :walk if @world.shortfall() == 0 => @act(said, :struggle)
    :walk => "You set off. Your left boot does not, and after a moment you rejoin it."
    :wait => @act(said, orders.wait(said))
    :get => @act(said, orders.get(said))
    :use => @act(said, orders.use(said))
    :throw => @act(said, orders.throw(said))
    :dig => @act(said, orders.dig(said, @latest_spade()))
    :push => @act(said, orders.push(said))
    :pull => @act(said, orders.pull(said))
    :lever => @act(said, orders.lever(said))
    :give_up => @act(said, :give_up)
    :again => match @refused else @history.last()?.action {
      some(latest) => @act(said, orders.again(said, latest))
      none => "You haven't done anything yet."
    }
    :undo => {
      understanding.confirm_bare(said)
      @undo()
    }
    :hint => hints.next_step(@world)
    :shout => "A rook passes on your remarks to another rook."
    :eat => "Not before the christening."
    :wear => "Whatever is still in one piece and tied to nothing, you'll put back on at the gate."
    :make => "Say how: BEND the hanger, say, or TIE the belt TO the umbrella. HELP has more."
    :drop => @act(said, orders.drop(said))
    :tread => @act(said, orders.tread(said))
    :bend => @act(said, orders.reshape(said, :bend))
    :straighten => @act(said, orders.reshape(said, :straighten))
    :roll => @act(said, orders.reshape(said, :roll))
    :extend => @act(said, orders.reshape(said, :extend))
    :collapse => @act(said, orders.reshape(said, :collapse))
    :tie => @act(said, orders.tie(said))
    :wedge => @act(said, orders.wedge(said))
    :put => @act(said, orders.put(said))
    :twist => @act(said, orders.join(said, :twist))
    :join => @act(said, orders.join(said, :whatever_works))
    :reverse => @act(said, orders.reverse(said))
    :untie => @act(said, orders.untie(said))
    :dismantle => @act(said, orders.dismantle(said))
    :quit => {
      understanding.confirm_bare(said)
      @is_over = true
      "You are, for all anyone knows, still there."
    }
  }
}

fn Game.act(edit self, said: Sentence, action: Action) -> Text {
  claim if succeeds and not @is_over and action is not :wait_for(_) {
    @world.now == (old @world).now + 1
  }

  claim if succeeds {
    @is_one_step_after(old self) and @history.last()?.action == action
  }

  understanding.confirm(said, action, @world.stock)
  played = turn.play(@world, action) catch refusal {
    @refused = action
    fail refusal
  }

  @refused = none
  @focus.note_played(action)
  @history.push(Step { before: replace(edit @world, played.world), action })
  @is_over = @world.exit is not none
  var paragraphs = played.events.map(event => narrator.tell(event, @world))
  if @is_over { paragraphs.push(ending.closing_paragraph(@world)) }
  if @is_over and @world.weather is :fair { paragraphs.push(ending.postscript) }
  paragraphs.join("\n\n")
}

fn Game.undo(edit self) -> Text {
  step = @history.pop() else return "There's nothing to undo, short of the footpath."
  @world = step.before
  @refused = none
  "On second thoughts, it's still {clock(@world.now)} and you never did that."
}
