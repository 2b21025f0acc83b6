// A game in progress, which takes a line and answers it. It uses no ports.
import ./events { Refusal }
import ./narrator
import ./orders
import ./scenery
import ./sentence { Confusion, Context, Sentence }
import ./turn { Action }
import ./wording { clock }
import ./world { World }

const help = """
  Each of these takes a minute:
    TAKE, DROP or STAND ON something
    BEND, STRAIGHTEN, EXTEND, COLLAPSE, ROLL, UNROLL or LOOP something
    WAIT
  These take no time:
    LOOK, INVENTORY, EXAMINE something, HELP, QUIT
  """

pub type Game { world: World, context: Context = Context {}, pub readonly is_over: Bool = false }

pub fn Game.new() -> Game { Game { world: World.new() } }

pub fn Game.opening(self) -> Text {
  "{scenery.opening}\n\n{scenery.surroundings(@world)}\n\n{scenery.inventory(@world)}\n\nType HELP for the commands."
}

// The line that stands in for a prompt.
pub fn Game.status(self) -> Text { "[{clock(@world.now)}]" }

pub fn Game.respond(edit self, line: Str) -> Text {
  @obey(sentence.parse(line, @context)) catch problem {
    match problem {
      Confusion(confusion) => confusion.reply
      Refusal(refusal) => narrator.explain(refusal, @world)
    }
  }
}

fn Game.obey(edit self, said: Sentence) -> Text {
  if said.objects.first() is some(:part(part)) { @context.it = part }
  match said.verb {
    :look => match said.objects.first() {
      none => scenery.surroundings(@world)
      some(:part(part)) => scenery.part_in_detail(@world, part)
      some(:landmark(landmark)) => scenery.landmark_in_detail(@world, landmark)
    }
    :inventory => scenery.inventory(@world)
    :help => help
    :walk => "You set off. Your left boot does not, and after a moment you rejoin it."
    :wait => @act(:wait)
    :get => @act(orders.get(said))
    :drop => @act(orders.drop(said))
    :tread => @act(orders.tread(said))
    :bend => @act(orders.reshape(said, :bend))
    :straighten => @act(orders.reshape(said, :straighten))
    :roll => @act(orders.reshape(said, :roll))
    :extend => @act(orders.reshape(said, :extend))
    :collapse => @act(orders.reshape(said, :collapse))
    :quit => {
      @is_over = true
      "You are, for all anyone knows, still there."
    }
  }
}

fn Game.act(edit self, action: Action) -> Text {
  played = turn.play(@world, action)
  @world = played.world
  played.events.map(event => narrator.tell(event)).join("\n\n")
}
