// A stand-in for the game. A scripted child paints, and the screen is written out as a PPM picture.
#include <math.h>
#include <stdio.h>
#include <stdlib.h>
#include "fingerpaint.h"

enum { WIDTH = 800, HEIGHT = 500, CELLS = WIDTH * HEIGHT, RADIUS = 20, COAT = 50000 };

static const fingerpaint_Grid grid = {.width = WIDTH, .height = HEIGHT};
static const fingerpaint_Wet red = {.red = COAT}, yellow = {.yellow = COAT}, blue = {.blue = COAT}, clean = {0};

// The game owns all of the state. Grids of zeros are blank paper.
static fingerpaint_Wet wet[CELLS];
static fingerpaint_Dry dry[CELLS];
static fingerpaint_Pixel pixels[CELLS];
static fingerpaint_Finger finger;
static fingerpaint_Point touch;

// One frame. A real game passes the strokes of all its fingers at once, and then copies the region
// in `shaded.ok` to the screen.
static void move_to(int x, int y) {
  fingerpaint_Stroke stroke = {.finger = 0, .from = touch, .to = {.x = x, .y = y}};
  touch = stroke.to;

  fingerpaint_RegionOrProblem shaded = fingerpaint_smear(
    &grid, (fingerpaint_MutableWetSlice){wet, CELLS}, (fingerpaint_MutableDrySlice){dry, CELLS},
    (fingerpaint_MutableFingerSlice){&finger, 1}, (fingerpaint_StrokeSlice){&stroke, 1},
    (fingerpaint_MutablePixelSlice){pixels, CELLS});
  if (shaded.kind == fingerpaint_RegionOrProblem_failed) {
    fprintf(stderr, "The frame was refused, with problem %d.\n", shaded.failed);
    exit(1);
  }
}

// A stroke that goes nowhere is a tap.
static void touch_down(fingerpaint_Wet paint, int x, int y) {
  fingerpaint_Finger_dip(&finger, &paint);
  touch = (fingerpaint_Point){.x = x, .y = y};
  move_to(x, y);
}

// The game can put paint straight on the canvas, as long as it shades it afterward.
static void squirt(fingerpaint_Wet paint, int center_x, int center_y) {
  enum { SIZE = 55 };
  for (int y = -SIZE; y <= SIZE; y++) {
    for (int x = -SIZE; x <= SIZE; x++) {
      double depth = sqrt(fmax(0, 1 - (x * x + y * y) / (double)(SIZE * SIZE))) / 3;
      if (depth == 0) continue;
      wet[(center_y + y) * WIDTH + center_x + x] =
        (fingerpaint_Wet){.red = paint.red * depth, .yellow = paint.yellow * depth, .blue = paint.blue * depth};
    }
  }
}

static void shade_everything(void) {
  fingerpaint_Region everything = {.right = WIDTH, .bottom = HEIGHT};
  fingerpaint_NothingOrProblem shaded = fingerpaint_shade(
    &grid, (fingerpaint_WetSlice){wet, CELLS}, (fingerpaint_DrySlice){dry, CELLS}, &everything,
    (fingerpaint_MutablePixelSlice){pixels, CELLS});
  if (shaded.kind == fingerpaint_NothingOrProblem_failed) exit(1);
}

static void swirl(int center_x, int center_y) {
  touch_down(clean, center_x - 80, center_y);
  for (int i = 1; i < 220; i++) {
    double radius = 80 - i * 0.3;
    move_to(center_x - radius * cos(i * 0.1), center_y - radius * sin(i * 0.1));
  }
}

int main(void) {
  finger = fingerpaint_Finger_new(RADIUS);

  // A clean finger stirs each pair of primaries into orange, green and purple.
  fingerpaint_Wet primaries[] = {red, yellow, blue};
  for (int i = 0; i < 3; i++) {
    squirt(primaries[i], 75 + i * 265, 150);
    squirt(primaries[(i + 1) % 3], 195 + i * 265, 150);
  }
  shade_everything();
  for (int i = 0; i < 3; i++) swirl(135 + i * 265, 150);

  // Each gets the primary that it lacks, which would turn real paint brown.
  for (int i = 0; i < 3; i++) {
    touch_down(primaries[(i + 2) % 3], 170 + i * 265, 35);
    move_to(100 + i * 265, 290);
  }

  // Waves that cross, and run off the edges.
  for (int i = 0; i < 3; i++) {
    int start = i == 1 ? WIDTH - 40 : 40 + i * 140, direction = i == 1 ? -1 : 1;
    touch_down(primaries[i], start, 400);
    for (int step = 1; step < 100; step++) move_to(start + direction * step * 8, 400 + 70 * sin(step * 0.13));
  }

  printf("P6\n%d %d\n255\n", WIDTH, HEIGHT);
  for (int i = 0; i < CELLS; i++) printf("%c%c%c", pixels[i].red, pixels[i].green, pixels[i].blue);
  fingerpaint_drop_Finger(&finger);
}
