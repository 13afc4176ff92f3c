// Plays a plan frame by frame: the berg rests and is sewn, melts, rolls, and rests again.
import random
import ./berg { Berg, greatest_lean, touches_water }
import ./hoop { Hoop }
import ./ice { Spot, is_on_edge }
import ./plan { Plan }
import ./pose { Pose, is_underwater }
import ./rehearsal { Rehearsal, is_fit, melts_only_wet, what_comes_next }
import ./sea { Sea, drift_left }
import ./seam { on_top }
import ./signature { Signature }

const ticks_per_frame = 2

// How long wet ice takes to pale in the air. The water waits as long after each roll.
const paling_frames = 60

// The melting is spread over about this many frames, however many stitches there are.
const melting_frames = 480

// The berg is said to lean once it has tilted by this many radians.
const least_lean = 0.1

// It's said to think if it's still moving this many frames after a stitch went, and has tilted by
// this many radians.
const undecided_frames = 8
const undecided_lean = 0.2

// A roll is announced for this many frames, and after that the belly is said to come up.
const rolling_frames = 24

// One of the berg's rests, by the number of the seam that's sewn in it.
pub type Rest = Int where 1 <= it <= 6

pub const last_rest: Rest = 6

// What the berg is doing.
pub type Mood = resting | melting | leaning | thinking | rolling | dripping | finished

// How far the berg has got in its rehearsal's film.
spec data Place { at: Int }

pub type Sampler {
  pub readonly hoop: Hoop,
  pub readonly seed: u32,
  pub readonly berg: Berg,
  pub readonly sea: Sea,
  pub readonly frame: Int = 0,
  rehearsal: Rehearsal,
  place: ProofOnly<Place> = proof_only(Place { at: 0 }),
  // The frames for which each stitch that's above the water has been there, up to paling_frames.
  time_in_air: Map<Spot, Int>,
  since_seam: Int = 0,
  since_stitch: Int = 0,
  rolling_for: Int = 0,
  signature: Signature? = none,
}
  // The berg does just what it did in the rehearsal, so it looks right and floats right.
  claim @hoop == @rehearsal.hoop
    and 0 <= @place.at < @rehearsal.film.size
    and identical(@berg, @rehearsal.film[@place.at])
  claim is_fit(@hoop, @berg)
  claim @rehearsal.end.seams.size == 6
  claim melts_only_wet(@rehearsal)

  // The sea has a thread for every stitch that's gone, and room for the rest.
  claim @sea.threads.size == @rehearsal.start.ice.stitches.size - @berg.ice.stitches.size
  claim @sea.threads.size + @sea.room() >= @rehearsal.melt.size
  claim @sea.hoop == @hoop and @sea.last_berg == @rehearsal.end.squares()

  // The berg rests until its latest seam has been sewn.
  claim @berg.is_at_rest or @since_seam >= paling_frames
  claim @rolling_for == 0 or not @berg.is_at_rest

pub fn Sampler.new(hoop: Hoop, seed: u32) -> Sampler {
  var rng = random.new(seed)
  plan = Plan(hoop, edit rng)
  berg = plan.rehearsal.start
  time_in_air = Map.of(in_air(berg), stitch => (stitch, paling_frames))
  Sampler { hoop, seed, berg, sea: plan.sea, rehearsal: plan.rehearsal, time_in_air }
}

// The title's two halves. The second has all that's needed to stitch this sampler again.
pub fn Sampler.title(self) -> (Text, Text) { ("Iceberg Sampler", "No. {@seed}, size {@hoop.size}") }

pub fn Sampler.sign(edit self, take signature: Signature) { @signature = signature }

// The name that shows in this frame. Only the last frame has one.
pub fn Sampler.signature_showing(self) -> Signature? {
  if @is_finished() { @signature } else { none }
}

fn in_air(berg: Berg) -> List<Spot> {
  pose = berg.pose()
  berg.ice.stitches.keys().filter(stitch => not is_underwater(pose.on_cloth(stitch)))
}

// Moves on to the next frame.
pub fn Sampler.advance(edit self) {
  // At most one stitch goes in a frame, and it becomes a thread.
  claim 0 <= @sea.threads.size - (old @sea).threads.size <= 1
  claim @berg.ice.stitches.size + @sea.threads.size
    == (old @berg).ice.stitches.size + (old @sea).threads.size

  // That stitch was on the edge, and was drawn underwater.
  claim every stitch in (old @berg).ice.stitches {
    @berg.ice.stitches.has(stitch)
      or (is_on_edge((old @berg).ice, stitch) and (old @berg).pose().on_cloth(stitch).y < 0)
  }

  // The water was touching it.
  claim every stitch in (old @berg).ice.stitches {
    @berg.ice.stitches.has(stitch) or touches_water(old @berg, stitch)
  }

  // Its thread has the color of the seam that showed on its stitch.
  claim every stitch in (old @berg).ice.stitches {
    pose = (old @berg).pose()
    @berg.ice.stitches.has(stitch)
      or @sea.threads.last() is some(thread)
        and thread.seam == (old @berg).seam_at(pose, pose.on_cloth(stitch))
  }

  // The berg doesn't turn while it rests, or melt while it moves.
  claim if (old @berg).is_at_rest {
    identical((@berg.angle, @berg.shown_angle), ((old @berg).angle, (old @berg).shown_angle))
  } else {
    identical(@berg.ice, (old @berg).ice)
  }

  // It keeps every seam that it had.
  claim identical(@berg.seams.first_items((old @berg).seams.size), (old @berg).seams[..])

  // Every frame brings the end nearer.
  claim @rehearsal.film.size == (old @rehearsal).film.size
  claim (old self).is_finished()
    or @place.at > (old @place).at
    or (@place.at == (old @place).at and frames_to_wait(self) < frames_to_wait(old self))

  @frame += 1
  @since_seam += 1
  @since_stitch += 1
  @sea.drift()
  if @berg.is_at_rest { @melt_if_due() } else { @sway() }
  @time_in_air = Map.of(in_air(@berg), stitch => {
    (stitch, min((@time_in_air.get(stitch) else 0) + 1, paling_frames))
  })
}

pub fn Sampler.is_finished(self) -> Bool {
  // In the last frame, every thread is in its place, and the berg is where the waves left room.
  claim if result {
    @sea.is_calm() and @berg.is_at_rest and @berg.squares() == @sea.last_berg
  }

  claim if result { @berg.seams.size == 6 }

  @mood() == :finished
}

// Skips to the last frame of a rest that hasn't ended yet. The last rest ends with the sampler.
pub fn Sampler.skip_to_rest(edit self, rest: Rest) {
  claim terminates
  claim if rest == 6 { @is_finished() }

  while not @is_finished() and not (rest < last_rest and @is_ending_rest(rest)) {
    decreases (@rehearsal.film.size - @place.at, frames_to_wait(self))

    @advance()
  }
}

pub fn Sampler.skip_to_frame(edit self, frame: Int) {
  while @frame < frame { @advance() }
}

fn Sampler.is_ending_rest(self, rest: Rest) -> Bool {
  @berg.seams.size == rest and @since_seam == paling_frames - 1
}

// No more frames than this can pass before a resting berg melts, or the sampler is finished.
spec fn frames_to_wait(sampler: Sampler) -> Int {
  max(paling_frames - sampler.since_seam, 0)
    + max(melting_frames - sampler.since_stitch, 0)
    + drift_left(sampler.sea)
}

fn Sampler.melt_if_due(edit self) {
  proved require @berg.is_at_rest

  stitch = @rehearsal.melt.get(@sea.threads.size) else return
  if @since_seam < paling_frames or @since_stitch < melting_frames / @rehearsal.melt.size { return }
  proof what_comes_next(@rehearsal, @place.at)
  prove touches_water(@berg, stitch)
  pose = @berg.pose()
  square = pose.on_cloth(stitch)
  @sea.release(square, @berg.seam_at(pose, square), @berg.squares())

  // allow(slow-guard): the berg checks the plan's stitch for itself, at most once a frame.
  @berg.unpick(stitch)
  @place = proof_only(Place { at: @place.at + 1 })
  @since_stitch = 0
}

fn Sampler.sway(edit self) {
  proved require not @berg.is_at_rest
  claim @place.at > (old @place).at

  seams = @berg.seams.size

  // Time slows while the berg makes up its mind.
  for _ in 0..(if @mood() == :thinking { 1 } else { ticks_per_frame }) {
    invariant 0 <= @place.at < @rehearsal.film.size and identical(@berg, @rehearsal.film[@place.at])

    proof what_comes_next(@rehearsal, @place.at)
    @place = proof_only(Place { at: @place.at + Int(not @berg.is_at_rest) })
    @berg.sway()
  }

  if @rolling_for > 0 or @berg.is_going_over() { @rolling_for += 1 }
  if @berg.is_at_rest { @rolling_for = 0 }
  if @berg.seams.size > seams { @since_seam = 0 }
}

pub fn Sampler.mood(self) -> Mood {
  if @rolling_for > 0 {
    return if @rolling_for < rolling_frames { :rolling } else { :dripping }
  }

  if @since_seam < paling_frames { return :resting }
  if @berg.is_at_rest and @sea.threads.size == @rehearsal.melt.size and @sea.is_calm() {
    return :finished
  }

  // It's still moving well after a stitch went, or it has leaned too far to rest as it was.
  is_undecided = @since_stitch > undecided_frames and @berg.tilt() > undecided_lean
  if not @berg.is_at_rest and (is_undecided or @berg.tilt() > greatest_lean) { return :thinking }
  if @berg.tilt() > least_lean { :leaning } else { :melting }
}

// From 0 for a stitch that's wet through, to 1 for one that has turned white.
pub fn Sampler.paleness(self, stitch: Spot) -> F64 {
  F64(@time_in_air.get(stitch) else 0) / F64(paling_frames)
}

// The x of the needle that sews the latest seam from left to right. It starts and ends well clear
// of the berg, and the seam only shows behind it.
pub fn Sampler.needle_x(self) -> Int { @hoop.size * (@since_seam - 20) / 40 }

// Which seam shows on a square in this frame.
pub fn Sampler.seam_at(self, pose: Pose, square: Spot) -> Int? {
  // It's the one that the planner counted, unless the needle has yet to sew that.
  claim result == @berg.seam_at(pose, square)
    or (square.x >= @needle_x() and @berg.seam_at(pose, square) == @berg.seams.size - 1)
  claim if not @berg.is_at_rest and square.x < @hoop.size { result == @berg.seam_at(pose, square) }

  if square.x < @needle_x() { return @berg.seam_at(pose, square) }
  on_top(@berg.seams.first_items(@berg.seams.size - 1), pose, square)
}
