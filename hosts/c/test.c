// Tests the built library as the game calls it, on a full-size screen, and prints how long it takes.
// Each test starts on a page of its own, with new fingers, so they can run in any order.
#include <stdio.h>
#include <stdlib.h>
#include <string.h>
#include <time.h>
#include "fingerpaint.h"

enum { WIDTH = 1920, HEIGHT = 1080, CELLS = WIDTH * HEIGHT, FINGERS = 10, COAT = 50000 };

#define EXPECT(condition) \
  do { \
    if (!(condition)) { \
      fprintf(stderr, "%s:%d: failed: %s\n", __FILE__, __LINE__, #condition); \
      exit(1); \
    } \
  } while (0)

typedef struct { uint64_t red, yellow, blue; } Totals;

static const fingerpaint_Grid grid = {.width = WIDTH, .height = HEIGHT};
static const fingerpaint_Wet pots[] = {{.red = COAT}, {.yellow = COAT}, {.blue = COAT}};

static fingerpaint_Wet wet[CELLS];
static fingerpaint_Dry dry[CELLS], dry_before[CELLS];
static fingerpaint_Pixel pixels[CELLS], fresh_pixels[CELLS];
static fingerpaint_Finger fingers[FINGERS];
static uint64_t random_state;

static fingerpaint_RegionOrProblem smear(const fingerpaint_Stroke *strokes, size_t count) {
  return fingerpaint_smear(
    &grid, (fingerpaint_MutableWetSlice){wet, CELLS}, (fingerpaint_MutableDrySlice){dry, CELLS},
    (fingerpaint_MutableFingerSlice){fingers, FINGERS}, (fingerpaint_StrokeSlice){strokes, count},
    (fingerpaint_MutablePixelSlice){pixels, CELLS});
}

static fingerpaint_ReportOrProblem squirt(const fingerpaint_TubeStroke *strokes, size_t count) {
  return fingerpaint_squirt(
    &grid, (fingerpaint_MutableWetSlice){wet, CELLS}, (fingerpaint_MutableDrySlice){dry, CELLS},
    (fingerpaint_TubeStrokeSlice){strokes, count}, (fingerpaint_MutablePixelSlice){pixels, CELLS});
}

static fingerpaint_ReportOrProblem wipe(const fingerpaint_SpongeStroke *strokes, size_t count) {
  return fingerpaint_wipe(
    &grid, (fingerpaint_MutableWetSlice){wet, CELLS}, (fingerpaint_DrySlice){dry, CELLS},
    (fingerpaint_SpongeStrokeSlice){strokes, count}, (fingerpaint_MutablePixelSlice){pixels, CELLS});
}

static fingerpaint_NothingOrProblem shade(fingerpaint_Pixel *screen, size_t size) {
  fingerpaint_Region everything = {.right = WIDTH, .bottom = HEIGHT};
  return fingerpaint_shade(&grid, (fingerpaint_WetSlice){wet, CELLS}, (fingerpaint_DrySlice){dry, CELLS},
    &everything, (fingerpaint_MutablePixelSlice){screen, size});
}

static void count_wet(Totals *totals, const fingerpaint_Wet *cells, size_t count) {
  for (size_t i = 0; i < count; i++) {
    EXPECT(!(cells[i].red && cells[i].yellow && cells[i].blue));
    totals->red += cells[i].red, totals->yellow += cells[i].yellow, totals->blue += cells[i].blue;
  }
}

static void count_finger(Totals *totals, const fingerpaint_Finger *finger) {
  count_wet(totals, finger->load.data, finger->load.size);
  for (size_t i = 0; i < finger->spare.size; i++) {
    fingerpaint_Dab dab = finger->spare.data[i];
    EXPECT(!(dab.red && dab.yellow && dab.blue));
    totals->red += dab.red, totals->yellow += dab.yellow, totals->blue += dab.blue;
  }
}

static Totals count_paint(void) {
  Totals totals = {0};
  count_wet(&totals, wet, CELLS);
  for (int i = 0; i < FINGERS; i++) count_finger(&totals, &fingers[i]);
  for (int i = 0; i < CELLS; i++) totals.red += dry[i].red, totals.yellow += dry[i].yellow, totals.blue += dry[i].blue;
  return totals;
}

static Totals remember_paint(void) {
  memcpy(dry_before, dry, sizeof dry);
  return count_paint();
}

static void expect_rules_kept(Totals before) {
  Totals after = count_paint();
  EXPECT(after.red == before.red && after.yellow == before.yellow && after.blue == before.blue);
  for (int i = 0; i < CELLS; i++) {
    EXPECT(dry[i].red >= dry_before[i].red && dry[i].yellow >= dry_before[i].yellow && dry[i].blue >= dry_before[i].blue);
  }

  EXPECT(shade(fresh_pixels, CELLS).kind == fingerpaint_NothingOrProblem_ok);
  EXPECT(memcmp(pixels, fresh_pixels, sizeof pixels) == 0);
}

// Adds what a squirt reports to the totals, or with a sign of -1, takes away what a wipe does.
static void count_report(Totals *totals, int sign, fingerpaint_ReportOrProblem report) {
  EXPECT(report.kind == fingerpaint_ReportOrProblem_ok);
  fingerpaint_Amounts paint = report.ok.paint;
  EXPECT(paint.red.high == 0 && paint.yellow.high == 0 && paint.blue.high == 0);
  totals->red += sign * paint.red.low, totals->yellow += sign * paint.yellow.low, totals->blue += sign * paint.blue.low;
}

static double milliseconds_since(clock_t start) { return (clock() - start) * 1000.0 / CLOCKS_PER_SEC; }

static int random_between(int low, int high) {
  random_state = random_state * 6364136223846793005u + 1442695040888963407u;
  return low + (int)((random_state >> 33) % (uint64_t)(high - low + 1));
}

// Crosses the page with trails of all three primaries, so that it has wet paint and dry.
static void paint_the_page(void) {
  for (int trail = 0; trail < 150; trail++) {
    fingerpaint_Finger_dip(&fingers[0], &pots[trail % 3]);
    fingerpaint_Stroke stroke = {.from = {random_between(0, WIDTH), random_between(0, HEIGHT)}};
    stroke.to = (fingerpaint_Point){stroke.from.x + random_between(-400, 400), stroke.from.y + random_between(-400, 400)};
    EXPECT(smear(&stroke, 1).kind == fingerpaint_RegionOrProblem_ok);
  }
  fingerpaint_Finger_dip(&fingers[0], &(fingerpaint_Wet){0});
}

typedef enum { BLANK, PAINTED } Page;

// Starts a test on a shaded page, with ten clean fingers of radius 20.
static void set_up(Page page) {
  random_state = 1;
  memset(wet, 0, sizeof wet);
  memset(dry, 0, sizeof dry);
  for (int i = 0; i < FINGERS; i++) fingers[i] = fingerpaint_Finger_new(20);
  EXPECT(shade(pixels, CELLS).kind == fingerpaint_NothingOrProblem_ok);
  if (page == PAINTED) paint_the_page();
}

static void tear_down(void) {
  for (int i = 0; i < FINGERS; i++) fingerpaint_drop_Finger(&fingers[i]);
}

#define RUN(page, test) (set_up(page), test, tear_down())

// Each finger moves up to 30 cells across and down in a frame, and is dipped again every 20 frames.
static void test_scribbling(int count) {
  enum { ROUNDS = 12, FRAMES = 20 };
  double elapsed = 0;
  for (int round = 0; round < ROUNDS; round++) {
    fingerpaint_Stroke strokes[FINGERS];
    for (int i = 0; i < count; i++) {
      fingerpaint_Finger_dip(&fingers[i], &pots[(round + i) % 3]);
      strokes[i] = (fingerpaint_Stroke){.finger = i, .to = {random_between(0, WIDTH), random_between(0, HEIGHT)}};
    }

    Totals before = remember_paint();
    clock_t start = clock();
    for (int frame = 0; frame < FRAMES; frame++) {
      for (int i = 0; i < count; i++) {
        strokes[i].from = strokes[i].to;
        strokes[i].to.x += random_between(-30, 30), strokes[i].to.y += random_between(-30, 30);
      }
      EXPECT(smear(strokes, count).kind == fingerpaint_RegionOrProblem_ok);
    }
    elapsed += milliseconds_since(start);
    expect_rules_kept(before);
  }
  printf("scribbling with %d of the fingers: %.1f ms a frame\n", count, elapsed / (ROUNDS * FRAMES));
}

static void test_widest_finger_on_longest_stroke(void) {
  fingerpaint_drop_Finger(&fingers[0]);
  fingers[0] = fingerpaint_Finger_new(UINT8_MAX);
  fingerpaint_Finger_dip(&fingers[0], &(fingerpaint_Wet){.red = UINT16_MAX, .blue = UINT16_MAX});

  Totals before = remember_paint();
  clock_t start = clock();
  fingerpaint_Stroke stroke = {.from = {INT32_MIN, INT32_MIN}, .to = {INT32_MAX, INT32_MAX}};
  fingerpaint_RegionOrProblem shaded = smear(&stroke, 1);
  printf("the widest finger on the longest stroke: %.0f ms\n", milliseconds_since(start));
  EXPECT(shaded.kind == fingerpaint_RegionOrProblem_ok && shaded.ok.top == 0 && shaded.ok.bottom == HEIGHT);
  EXPECT(wet[500 * WIDTH + 500].blue > 0);
  expect_rules_kept(before);
}

static fingerpaint_U8OrNone radius_of(int radius) { return (fingerpaint_U8OrNone){.is_some = true, .value = radius}; }

// Gives a finger a new size, with a tap that's off the canvas.
static void resize(int finger, int radius) {
  fingerpaint_Stroke tap = {.finger = finger, .from = {-500, -500}, .to = {-500, -500}, .radius = radius_of(radius)};
  EXPECT(smear(&tap, 1).kind == fingerpaint_RegionOrProblem_ok && fingers[finger].radius == radius);
}

// Half of the fingers stay at 25, and the others take a size from 15 to 25 in every frame. They take turns on
// the same strokes, so a busy machine slows both alike.
static void test_changing_sizes_keep_up_with_steady_ones(int pace, double most_times_as_long) {
  enum { ROUNDS = 6, FRAMES = 30, HAND = FINGERS / 2 };
  double steady = 0, changing = 0;
  for (int round = 0; round < ROUNDS; round++) {
    fingerpaint_Stroke strokes[FINGERS];
    for (int i = 0; i < FINGERS; i++) {
      resize(i, 25);
      fingerpaint_Finger_dip(&fingers[i], &pots[(round + i) % 3]);
      strokes[i] = (fingerpaint_Stroke){.finger = i, .to = {random_between(200, WIDTH - 200), random_between(200, HEIGHT - 200)}};
    }

    Totals before = remember_paint();
    for (int frame = 0; frame < FRAMES; frame++) {
      for (int i = 0; i < HAND; i++) {
        int across = random_between(-pace, pace), down = random_between(-pace, pace);
        for (fingerpaint_Stroke *stroke = &strokes[i]; stroke < strokes + FINGERS; stroke += HAND) {
          stroke->from = stroke->to;
          stroke->to.x += across, stroke->to.y += down;
        }
        strokes[HAND + i].radius = radius_of(random_between(15, 25));
      }

      clock_t start = clock();
      EXPECT(smear(strokes, HAND).kind == fingerpaint_RegionOrProblem_ok);
      steady += milliseconds_since(start), start = clock();
      EXPECT(smear(strokes + HAND, HAND).kind == fingerpaint_RegionOrProblem_ok);
      changing += milliseconds_since(start);
    }
    expect_rules_kept(before);
  }

  printf("five fingers that move up to %d cells: %.2f ms a frame at 25, and %.2f from 15 to 25\n",
    pace, steady / (ROUNDS * FRAMES), changing / (ROUNDS * FRAMES));
  EXPECT(changing <= most_times_as_long * steady);
}

// The fullest finger goes back and forth between the extremes.
static void test_largest_changes_of_size(void) {
  resize(0, UINT8_MAX);
  fingerpaint_Finger_dip(&fingers[0], &(fingerpaint_Wet){.red = UINT16_MAX, .yellow = UINT16_MAX});

  Totals before = remember_paint();
  const int radii[] = {254, 0, UINT8_MAX, 180, UINT8_MAX};
  for (int i = 0; i < 5; i++) {
    clock_t start = clock();
    resize(0, radii[i]);
    double resizing = milliseconds_since(start);
    start = clock();
    fingerpaint_Stroke stroke = {.from = {INT32_MIN, 500}, .to = {INT32_MAX, 500}};
    EXPECT(smear(&stroke, 1).kind == fingerpaint_RegionOrProblem_ok);
    printf("to radius %d: %.0f ms, and %.0f more to cross the canvas\n", radii[i], resizing, milliseconds_since(start));
  }
  expect_rules_kept(before);
}

// Tubes, fingers and sponges of radius 20 take turns on the same strokes, so a busy machine slows all three alike.
static void test_tubes_and_sponges_keep_up_with_fingers(void) {
  enum { FRAMES = 100 };
  const fingerpaint_Depths tubes[] = {{.red = 7000}, {.yellow = 7000}, {.blue = 7000}};
  for (int i = 0; i < FINGERS; i++) fingerpaint_Finger_dip(&fingers[i], &pots[i % 3]);

  Totals expected = remember_paint();
  double squirting = 0, smearing = 0, wiping = 0;
  for (int frame = 0; frame < FRAMES; frame++) {
    fingerpaint_TubeStroke ropes[FINGERS];
    fingerpaint_Stroke strokes[FINGERS];
    fingerpaint_SpongeStroke rubs[FINGERS];
    for (int i = 0; i < FINGERS; i++) {
      fingerpaint_Point from = {random_between(0, WIDTH), random_between(0, HEIGHT)};
      fingerpaint_Point to = {from.x + random_between(-30, 30), from.y + random_between(-30, 30)};
      ropes[i] = (fingerpaint_TubeStroke){.from = from, .to = to, .radius = 20, .paint = tubes[frame % 3]};
      strokes[i] = (fingerpaint_Stroke){.finger = i, .from = from, .to = to};
      rubs[i] = (fingerpaint_SpongeStroke){.from = from, .to = to, .radius = 20};
    }

    clock_t start = clock();
    count_report(&expected, 1, squirt(ropes, FINGERS));
    squirting += milliseconds_since(start), start = clock();
    EXPECT(smear(strokes, FINGERS).kind == fingerpaint_RegionOrProblem_ok);
    smearing += milliseconds_since(start), start = clock();
    count_report(&expected, -1, wipe(rubs, FINGERS));
    wiping += milliseconds_since(start);
  }

  printf("ten tubes: %.1f ms a frame, ten fingers: %.1f, ten sponges: %.1f\n",
    squirting / FRAMES, smearing / FRAMES, wiping / FRAMES);
  EXPECT(squirting <= smearing && wiping <= smearing);
  expect_rules_kept(expected);
}

static void test_widest_tube_and_sponge_on_longest_stroke(void) {
  fingerpaint_Point from = {INT32_MIN, 500}, to = {INT32_MAX, 500};
  fingerpaint_TubeStroke rope = {.from = from, .to = to, .radius = UINT8_MAX, .paint = {.yellow = UINT16_MAX}};
  Totals expected = remember_paint();
  clock_t start = clock();
  count_report(&expected, 1, squirt(&rope, 1));
  printf("the widest tube on the longest stroke: %.0f ms\n", milliseconds_since(start));
  for (int x = 0; x < WIDTH; x++) EXPECT(wet[500 * WIDTH + x].yellow == UINT16_MAX);
  expect_rules_kept(expected);

  remember_paint();
  start = clock();
  count_report(&expected, -1, wipe(&(fingerpaint_SpongeStroke){.from = from, .to = to, .radius = UINT8_MAX}, 1));
  printf("the widest sponge on the longest stroke: %.0f ms\n", milliseconds_since(start));
  for (int i = 245 * WIDTH; i < 756 * WIDTH; i++) EXPECT(!wet[i].red && !wet[i].yellow && !wet[i].blue);
  EXPECT(memcmp(dry, dry_before, sizeof dry) == 0);
  expect_rules_kept(expected);
}

// There's no fingerpaint_TRY here, so this fails if the process is ended.
static void test_muddy_tube(void) {
  fingerpaint_TubeStroke blobs[] = {
    {.from = {4, 4}, .to = {4, 4}, .radius = 2, .paint = {.red = 7000}},
    {.from = {-9000, 9000}, .to = {-9000, 9000}, .paint = {.red = 1, .yellow = 1, .blue = 1}},
  };
  Totals before = remember_paint();
  fingerpaint_ReportOrProblem refused = squirt(blobs, 2);
  EXPECT(refused.kind == fingerpaint_ReportOrProblem_failed && refused.failed == fingerpaint_Problem_muddy_tube);
  expect_rules_kept(before);
}

static void test_mistakes(void) {
  fingerpaint_RegionOrProblem shaded = smear(&(fingerpaint_Stroke){.finger = FINGERS}, 1);
  EXPECT(shaded.kind == fingerpaint_RegionOrProblem_failed && shaded.failed == fingerpaint_Problem_unknown_finger);

  fingerpaint_NothingOrProblem refused = shade(pixels, CELLS - 1);
  EXPECT(refused.kind == fingerpaint_NothingOrProblem_failed && refused.failed == fingerpaint_Problem_wrong_grid_size);

  // Mud that the game makes itself is stopped on its way in.
  fingerpaint_Wet mud = {.red = 1, .yellow = 1, .blue = 1};
  wet[CELLS - 1] = mud;
  EXPECT(fingerpaint_TRY(NULL, smear(NULL, 0)) != fingerpaint_RETURNED);
  wet[CELLS - 1] = (fingerpaint_Wet){0};
  EXPECT(fingerpaint_TRY(NULL, smear(NULL, 0)) == fingerpaint_RETURNED);
  fingers[1].load.data[0] = mud;
  EXPECT(fingerpaint_TRY(NULL, smear(NULL, 0)) != fingerpaint_RETURNED);
}

static void shade_part(const fingerpaint_Grid *size, const fingerpaint_Region *region) {
  fingerpaint_NothingOrProblem shaded = fingerpaint_shade(size, (fingerpaint_WetSlice){wet, CELLS},
    (fingerpaint_DrySlice){dry, CELLS}, region, (fingerpaint_MutablePixelSlice){pixels, CELLS});
  EXPECT(shaded.kind == fingerpaint_NothingOrProblem_ok);
}

// As README.md says to, the game clears the page, and shades it with a margin of one cell.
static void test_clearing_the_page(void) {
  memset(wet, 0, sizeof wet);
  memset(dry, 0, sizeof dry);
  Totals before = remember_paint();
  shade_part(&grid, &(fingerpaint_Region){.left = -1, .top = -1, .right = WIDTH + 1, .bottom = HEIGHT + 1});
  expect_rules_kept(before);
}

// The proofs take these for granted, so each has to be stopped on its way in.
static void test_bad_data(void) {
  fingerpaint_Wet mud = {.red = 1, .yellow = 1, .blue = 1};
  EXPECT(fingerpaint_TRY(NULL, fingerpaint_Finger_dip(&fingers[2], &mud)) != fingerpaint_RETURNED);

  fingerpaint_Finger_dip(&fingers[2], &pots[0]);
  fingers[2].radius++;
  EXPECT(fingerpaint_TRY(NULL, smear(NULL, 0)) != fingerpaint_RETURNED);
  fingers[2].radius--;
  EXPECT(fingerpaint_TRY(NULL, smear(NULL, 0)) == fingerpaint_RETURNED);

  resize(2, 3);
  fingers[2].spare.data[0].spot += 49;
  EXPECT(fingerpaint_TRY(NULL, smear(NULL, 0)) != fingerpaint_RETURNED);
  fingers[2].spare.data[0].spot -= 49;
  EXPECT(fingerpaint_TRY(NULL, smear(NULL, 0)) == fingerpaint_RETURNED);

  fingerpaint_Grid negative = {.width = -WIDTH, .height = -HEIGHT};
  fingerpaint_Region corner = {.right = 1, .bottom = 1};
  EXPECT(fingerpaint_TRY(NULL, shade_part(&grid, &corner)) == fingerpaint_RETURNED);
  EXPECT(fingerpaint_TRY(NULL, shade_part(&negative, &corner)) != fingerpaint_RETURNED);
}

int main(void) {
  RUN(BLANK, test_scribbling(1));
  RUN(PAINTED, test_scribbling(FINGERS));
  RUN(PAINTED, test_tubes_and_sponges_keep_up_with_fingers());
  RUN(PAINTED, test_changing_sizes_keep_up_with_steady_ones(30, 1.5));
  RUN(PAINTED, test_changing_sizes_keep_up_with_steady_ones(5, 1.5));
  RUN(PAINTED, test_changing_sizes_keep_up_with_steady_ones(1, 2));
  RUN(PAINTED, test_largest_changes_of_size());
  RUN(PAINTED, test_widest_finger_on_longest_stroke());
  RUN(PAINTED, test_widest_tube_and_sponge_on_longest_stroke());
  RUN(PAINTED, test_clearing_the_page());
  RUN(BLANK, test_muddy_tube());
  RUN(BLANK, test_bad_data());
  RUN(BLANK, test_mistakes());
}
