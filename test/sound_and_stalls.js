// The scenarios of sound_and_stalls.py. This runs before the page does, and puts events, frames and
// sound on a clock of its own, so that nothing depends on how fast the machine is.
const rate = 44100;
let clock = 0;
let audio;

const realFrame = window.requestAnimationFrame.bind(window);
window.requestAnimationFrame = (draw) => realFrame(() => draw(clock));
performance.now = () => clock;

window.AudioContext = class extends OfflineAudioContext {
  constructor() {
    super(1, 4 * rate, rate);
    audio = this;
  }
  get currentTime() { return clock / 1000; }
  get state() { return "running"; }
};

const text = (selector) => document.querySelector(selector)?.textContent;
const news = () => text(".stage [role=status]");
const savedRushes = () => JSON.parse(localStorage.getItem("square-wheels.rush-bests"))?.scores ?? null;
const key = (type, name) => new KeyboardEvent(type, { key: name, bubbles: true, cancelable: true });
const space = (type) => key(type, " ");

async function drawAt(time) {
  clock = time;
  for (let frame = 0; frame < 3; frame++) await new Promise(realFrame);
}

async function send(time, target, event) {
  clock = Math.max(clock, time);
  target.dispatchEvent(Object.defineProperty(event, "timeStamp", { value: time }));
  await drawAt(clock);
}

const between = (samples, from, to) => samples.subarray((from * rate) / 1000, (to * rate) / 1000);
const loudness = (samples) => samples.reduce((most, sample) => Math.max(most, Math.abs(sample)), 0);

// In hertz, from how often the wave rises through zero.
function pitch(samples) {
  const rises = [...samples.keys()].filter((i) => samples[i - 1] < 0 && samples[i] >= 0);
  return ((rises.length - 1) * rate) / (rises.at(-1) - rises[0]);
}

async function oneThumb(game) {
  await send(0, game, space("keydown"));
  await send(400, game, space("keyup"));
  const after_release = news();

  // The second hold is let go in another window, so no keyup ever comes.
  await send(1000, game, space("keydown"));
  await send(2100, window, new FocusEvent("blur"));
  await send(3900, window, new FocusEvent("focus"));
  const after_blur = news();
  const humps = text(".strip .count");

  // The page stalls, and hears of a perfect release only after it has drawn some later frames.
  await send(5000, game, space("keydown"));
  await drawAt(7000);
  await send(6180, game, space("keyup"));
  const after_stall = news();

  const sound = (await audio.startRendering()).getChannelData(0);
  return {
    after_release,
    after_blur,
    humps,
    after_stall,
    first_hum_at_300_ms: pitch(between(sound, 275, 325)),
    ring: pitch(between(sound, 440, 470)),
    second_hum_at_1000_ms: pitch(between(sound, 1975, 2025)),
    loudness_before_blur: loudness(between(sound, 2050, 2100)),
    loudness_after_blur: loudness(between(sound, 2200, 4000)),
  };
}

// The first hump is spoiled, so that its thud is over soon and the second hum can be heard alone.
async function twoThumbs(game) {
  await send(0, game, key("keydown", "f"));
  await send(200, game, key("keydown", "j"));
  await send(500, game, key("keyup", "f"));
  await send(1300, game, key("keydown", "f"));
  await send(1350, window, new FocusEvent("blur"));
  await send(1380, game, key("keyup", "j"));
  await send(1900, game, key("keyup", "f"));
  const humps = text(".strip .count");
  const sound = (await audio.startRendering()).getChannelData(0);
  return {
    humps,
    hum_at_400_ms: pitch(between(sound, 375, 425)),
    hum_at_1000_ms: pitch(between(sound, 975, 1025)),
    loudness_after_blur: loudness(between(sound, 1450, 1850)),
  };
}

// The page stalls, and draws the cart out of road before it hears of a release that was in time.
async function stalledRush(game) {
  await send(0, game, space("keydown"));
  await send(1000, game, space("keyup"));
  await send(3000, game, space("keydown"));
  await drawAt(5000);
  const during_stall = text(".lead strong");
  await send(4000, game, space("keyup"));
  const after_stall = [news(), text(".lead strong")];

  // The window loses the focus without being hidden.
  await send(5200, window, new FocusEvent("blur"));
  await drawAt(60000);
  const after_blur = [news(), text(".lead strong")];
  return { during_stall, after_stall, after_blur, saved: savedRushes() };
}

// The stall is so long that the result appears before the page hears of a release that was in time.
async function stalledPastResult(game) {
  await send(0, game, space("keydown"));
  await send(1000, game, space("keyup"));
  await send(3000, game, space("keydown"));
  for (const time of [5000, 8000]) await drawAt(time);
  const at_first_result = savedRushes();
  await send(4000, game, space("keyup"));
  const after_release = savedRushes();

  // The cart rides the new hump, and then its jolt dies away.
  for (const time of [9000, 12000]) await drawAt(time);
  return { at_first_result, after_release, at_second_result: savedRushes() };
}
