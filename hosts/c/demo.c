// A stand-in for the game. A scripted child paints, and the screen is written out as a PPM picture.
#include <inttypes.h>
#include <math.h>
#include <stdio.h>
#include <stdlib.h>
#include "fingerpaint.h"

enum { WIDTH = 800, HEIGHT = 860, CELLS = WIDTH * HEIGHT, RADIUS = 20, COAT = 50000, DEPTH = 20000 };

static const fingerpaint_Grid grid = {.width = WIDTH, .height = HEIGHT};
static const fingerpaint_Wet red = {.red = COAT}, yellow = {.yellow = COAT}, blue = {.blue = COAT}, clean = {0};
static const fingerpaint_Depths tubes[] = {{.red = DEPTH}, {.yellow = DEPTH}, {.blue = DEPTH}};

// The game owns all of the state. Grids of zeros are blank paper.
static fingerpaint_Wet wet[CELLS];
static fingerpaint_Dry dry[CELLS];
static fingerpaint_Pixel pixels[CELLS];
static fingerpaint_Finger finger;
static fingerpaint_Point touch;
static uint64_t squirted, wiped;

// One frame. A real game passes the strokes of all its fingers at once, and then copies the region
// in `shaded.ok` to the screen.
static void smear(fingerpaint_Stroke stroke) {
  touch = stroke.to;

  fingerpaint_RegionOrProblem shaded = fingerpaint_smear(
    &grid, (fingerpaint_MutableWetSlice){wet, CELLS}, (fingerpaint_MutableDrySlice){dry, CELLS},
    (fingerpaint_MutableFingerSlice){&finger, 1}, (fingerpaint_StrokeSlice){&stroke, 1},
    (fingerpaint_MutablePixelSlice){pixels, CELLS});
  if (shaded.kind == fingerpaint_RegionOrProblem_failed) {
    fprintf(stderr, "The frame was refused, with problem %d.\n", shaded.failed);
    exit(1);
  }
}

// The finger keeps the size that it has.
static void move_to(int x, int y) { smear((fingerpaint_Stroke){.finger = 0, .from = touch, .to = {x, y}}); }

// A real game gets the radius from the touch screen.
static void press_to(int x, int y, uint8_t radius) {
  smear((fingerpaint_Stroke){.finger = 0, .from = touch, .to = {x, y}, .radius = {.is_some = true, .value = radius}});
}

// A stroke that goes nowhere is a tap.
static void touch_down(fingerpaint_Wet paint, int x, int y) {
  fingerpaint_Finger_dip(&finger, &paint);
  touch = (fingerpaint_Point){.x = x, .y = y};
  move_to(x, y);
}

// Without a tap as the finger lifts, its trail ends in a pale, square fade.
static void lift(void) { move_to(touch.x, touch.y); }

// A real game copies `report.ok.region` to the screen.
static fingerpaint_Amounts paint_in(fingerpaint_ReportOrProblem report) {
  if (report.kind == fingerpaint_ReportOrProblem_failed) {
    fprintf(stderr, "The frame was refused, with problem %d.\n", report.failed);
    exit(1);
  }
  return report.ok.paint;
}

// A tube that stays still makes a blob, and one that moves makes a rope.
static void squirt(fingerpaint_Depths paint, uint8_t radius, int x0, int y0, int x1, int y1) {
  fingerpaint_TubeStroke stroke = {.from = {x0, y0}, .to = {x1, y1}, .radius = radius, .paint = paint};
  fingerpaint_Amounts added = paint_in(fingerpaint_squirt(
    &grid, (fingerpaint_MutableWetSlice){wet, CELLS}, (fingerpaint_MutableDrySlice){dry, CELLS},
    (fingerpaint_TubeStrokeSlice){&stroke, 1}, (fingerpaint_MutablePixelSlice){pixels, CELLS}));
  squirted += added.red.low + added.yellow.low + added.blue.low;
}

static void wipe(uint8_t radius, int x0, int y0, int x1, int y1) {
  fingerpaint_SpongeStroke stroke = {.from = {x0, y0}, .to = {x1, y1}, .radius = radius};
  fingerpaint_Amounts taken = paint_in(fingerpaint_wipe(
    &grid, (fingerpaint_MutableWetSlice){wet, CELLS}, (fingerpaint_DrySlice){dry, CELLS},
    (fingerpaint_SpongeStrokeSlice){&stroke, 1}, (fingerpaint_MutablePixelSlice){pixels, CELLS}));
  wiped += taken.red.low + taken.yellow.low + taken.blue.low;
}

static void shade_everything(void) {
  fingerpaint_Region everything = {.right = WIDTH, .bottom = HEIGHT};
  fingerpaint_NothingOrProblem shaded = fingerpaint_shade(
    &grid, (fingerpaint_WetSlice){wet, CELLS}, (fingerpaint_DrySlice){dry, CELLS}, &everything,
    (fingerpaint_MutablePixelSlice){pixels, CELLS});
  if (shaded.kind == fingerpaint_NothingOrProblem_failed) exit(1);
}

static void swirl(int center_x, int center_y) {
  touch_down(clean, center_x - 80, center_y);
  for (int i = 1; i < 220; i++) {
    double radius = 80 - i * 0.3;
    move_to(center_x - radius * cos(i * 0.1), center_y - radius * sin(i * 0.1));
  }
  lift();
}

// The finger presses harder and more lightly in turn, and ends at its usual size.
static void swell_and_thin(fingerpaint_Wet paint, int y) {
  touch_down(paint, 50, y);
  for (int step = 1; step <= 140; step++) press_to(50 + step * 5, y, lround(RADIUS + 13 * sin(step * M_PI / 28)));
  lift();
}

int main(void) {
  finger = fingerpaint_Finger_new(RADIUS);
  shade_everything();

  // A clean finger stirs each pair of blobs into orange, green and purple.
  for (int i = 0; i < 3; i++) {
    squirt(tubes[i], 55, 75 + i * 265, 150, 75 + i * 265, 150);
    squirt(tubes[(i + 1) % 3], 55, 195 + i * 265, 150, 195 + i * 265, 150);
  }
  for (int i = 0; i < 3; i++) swirl(135 + i * 265, 150);

  // Each gets the primary that it lacks, which would turn real paint brown. The last finger doesn't tap
  // as it lifts, to show the difference.
  fingerpaint_Wet primaries[] = {red, yellow, blue};
  for (int i = 0; i < 3; i++) {
    touch_down(primaries[(i + 2) % 3], 170 + i * 265, 35);
    move_to(100 + i * 265, 290);
    if (i < 2) lift();
  }

  // Waves that cross, and run off the edges.
  for (int i = 0; i < 3; i++) {
    int start = i == 1 ? WIDTH - 40 : 40 + i * 140, direction = i == 1 ? -1 : 1;
    touch_down(primaries[i], start, 400);
    for (int step = 1; step < 100; step++) move_to(start + direction * step * 8, 400 + 70 * sin(step * 0.13));
    lift();
  }

  // Red and yellow ropes mix, and a blue one dries them. A sponge takes the wet paint off, and
  // shows the dry orange that was under the blue.
  squirt(tubes[0], 30, 50, 570, 750, 570);
  squirt(tubes[1], 30, 200, 570, 750, 570);
  squirt(tubes[2], 14, 350, 560, 850, 580);
  wipe(RADIUS, 520, 520, 480, 630);
  wipe(RADIUS, 660, 570, 660, 570);

  // Trails that swell and thin. The second finger is clean, and takes its streaks from three ropes.
  swell_and_thin(blue, 690);
  for (int i = 0; i < 3; i++) squirt(tubes[i], 7, 30, 776 + i * 14, 90, 776 + i * 14);
  swell_and_thin(clean, 790);
  fprintf(stderr, "The tubes gave %" PRIu64 " of paint, and the sponge took %" PRIu64 ".\n", squirted, wiped);

  printf("P6\n%d %d\n255\n", WIDTH, HEIGHT);
  for (int i = 0; i < CELLS; i++) printf("%c%c%c", pixels[i].red, pixels[i].green, pixels[i].blue);
  fingerpaint_drop_Finger(&finger);
}
