// Works out what happens when a tool is put to work. It sees only bodies and joints, never names.
import ./body { Body, Cm, Kg }
import ./joints { Joint, Strain }

// A chain of bodies, from the hand outward. Joint i is between bodies i and i + 1.
pub data Tool { bodies: List<Body>, joints: List<Joint> } where bodies.size == joints.size + 1

// A position along a tool.
pub type Spot = part(Size) | joint(Size)

// How a tool stands up to a load. Each weight is the load at which it gave way.
pub type Outcome = holds | yields(part: Size, load: Kg) | breaks(joint: Size, load: Kg)

const max_overlap = 10

// The length from the near end of body `first` to the far end of body `last`.
pub fn Tool.length_between(self, first: Size, last: Size) -> Cm {
  require first <= last < @bodies.size

  // Only for other proofs.
  claim result == @span(first, last)

  var length = @bodies[first].length()
  for at in first..last {
    invariant length == @span(first, at)

    near = @bodies[at].length()
    far = @bodies[at + 1].length()
    length += far - min(max_overlap, min(near, far) / 2)
  }

  length
}

// The bodies laid end to end, less what each joint overlaps: 10cm, or half of its shorter body.
pub spec fn Tool.span(self, first: Size, last: Size) -> Int {
  require first <= last < @bodies.size

  range_list(first, last + 1).sum(at => @bodies[at].length())
    - range_list(first, last).sum(at => overlap(@bodies[at], @bodies[at + 1]))
}

spec fn overlap(near: Body, far: Body) -> Int { min(10, min(near.length() / 2, far.length() / 2)) }

pub fn Tool.length(self) -> Cm { @length_between(0, @joints.size) }

// The working end is the farthest body that suits the job. Whatever is beyond it just dangles.
pub fn Tool.hook(self) -> Size? {
  claim (result is none) == every body in @bodies { body.grip() <= 0 }
  claim if result is some(tip) {
    tip < @bodies.size
      and @bodies[tip].grip() > 0
      and every at in tip + 1..@bodies.size { @bodies[at].grip() <= 0 }
  }

  @bodies.find_last_where(body => body.grip() > 0)
}

// How far from the hand the hook is, or 0 if there's none.
pub fn Tool.reach(self) -> Cm {
  // Only for other proofs.
  claim result == reach_of(@bodies)

  if @hook() is some(at) { @length_between(0, at) } else { 0 }
}

// The same, for a chain of bodies in either order.
pub spec fn reach_of(bodies: [Body]) -> Int {
  tip = bodies.find_last_where(body => body.grip() > 0) else return 0
  range_list(0, tip + 1).sum(at => bodies[at].length())
    - range_list(0, tip).sum(at => overlap(bodies[at], bodies[at + 1]))
}

pub fn Tool.reversed(self) -> Tool {
  Tool { bodies: @bodies.reversed(), joints: @joints.reversed() }
}

pub fn Tool.grip(self) -> Kg {
  if @hook() is some(at) { @bodies[at].grip() } else { 0 }
}

// A tool is as stiff as its floppiest part or joint.
pub fn Tool.stiffness(self) -> Kg {
  var stiffness = @bodies[@floppiest_part(@joints.size)].stiffness()
  for joint in @joints { stiffness = min(stiffness, joint.max_bend) }
  stiffness
}

fn Tool.floppiest_part(self, tip: Size) -> Size {
  require tip < @bodies.size

  // Only for other proofs.
  claim result <= tip
  claim every at in 0..=tip { @bodies[result].stiffness() <= @bodies[at].stiffness() }

  @bodies[..tip + 1].find_min_by(body => body.stiffness()) else panic("a tool has a body")
}

// Only the joints between the hand and the tip are loaded. Of equals, the nearest is the weakest.
pub fn Tool.weakest_joint(self, tip: Size, strain: Strain) -> Size? {
  require tip < @bodies.size

  // Only for other proofs.
  claim (result is none) == (tip == 0)
  claim if result is some(weakest) {
    weakest < tip
      and every at in 0..tip { @joints[weakest].limit(strain) <= @joints[at].limit(strain) }
      and every at in 0..weakest { @joints[weakest].limit(strain) < @joints[at].limit(strain) }
  }

  @joints[..tip].find_min_by(joint => joint.limit(strain))
}

// Raises the load until the job is done or something gives: a joint breaks, or else a part yields,
// by slipping if it's pulled or bowing if it's bent. A part that yields spares the joints the rest.
// `max_grip` is the most that any hook can grip on what it has caught, if that's slippery.
pub fn Tool.bear(self, tip: Size, strain: Strain, load: Kg, max_grip: Kg? = none) -> Outcome {
  require tip < @bodies.size

  // What breaks is the weakest loaded joint, at its own limit, and it was asked for more than that.
  claim if result is :breaks(broken, limit) {
    broken < tip
      and limit == @joints[broken].limit(strain)
      and limit < load
      and every at in 0..tip { limit <= @joints[at].limit(strain) }
  }

  // It holds exactly when everything that's loaded is up to the job.
  claim (result is :holds)
    == (@parts_bear(tip, strain, load, max_grip) and @joints_bear(tip, strain, load))

  // If the parts are up to the job, then any failure is a break.
  claim if result is :yields(_, _) { not @parts_bear(tip, strain, load, max_grip) }

  // If a part and a joint are both too weak, the weaker gives first, and in a tie the part does.
  claim if result is :breaks(_, limit) { @parts_bear(tip, strain, limit + 1, max_grip) }
  claim if result is :yields(_, limit) {
    @parts_bear(tip, strain, limit, max_grip) and @joints_bear(tip, strain, limit)
  }

  // Of equally weak joints, the one nearest the hand breaks.
  claim if result is :breaks(broken, limit) { @joints_bear(broken, strain, limit + 1) }

  // The part that's blamed was loaded, and gave way at its own limit.
  claim if result is :yields(part, limit) {
    limit < load and match strain {
      :pull => part == tip and (limit == @bodies[tip].grip() or max_grip == limit)
      :bend => part <= tip and limit == @bodies[part].stiffness()
    }
  }

  (part, give) = match strain {
    :pull => {
      grip = @bodies[tip].grip()
      (tip, if max_grip is some(most) { min(grip, most) } else { grip })
    }
    :bend => {
      floppiest = @floppiest_part(tip)
      (floppiest, @bodies[floppiest].stiffness())
    }
  }

  if @weakest_joint(tip, strain) is some(weakest) {
    limit = @joints[weakest].limit(strain)
    if limit < min(load, give) { return :breaks(weakest, limit) }
  }

  if give < load { :yields(part, give) } else { :holds }
}

spec fn Tool.parts_bear(self, tip: Size, strain: Strain, load: Kg, max_grip: Kg?) -> Bool {
  match strain {
    :pull => @bodies[tip].grip() >= load and (if max_grip is some(most) { most >= load })
    :bend => every at in 0..=tip { @bodies[at].stiffness() >= load }
  }
}

spec fn Tool.joints_bear(self, tip: Size, strain: Strain, load: Kg) -> Bool {
  every at in 0..tip { @joints[at].limit(strain) >= load }
}
