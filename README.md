# fingerpaint
This library gives a game written in C finger paint that smears and never turns brown.

A finger picks up wet paint, drags it along and leaves a ridge on each side of its trail. A tube squirts paint on, and a sponge wipes it off. Two of the primaries red, yellow and blue can mix. Where the third would turn them to mud, the older paint dries underneath, or if one of them is only a trace, that dries out of sight.

Your game keeps the touch input, the screen and all of the state. In each frame it passes in the canvas and the latest strokes, and the library moves the paint and shades the pixels.

## Smear some paint
This program dips a finger in red, and drags it across blank paper.
```c
#include <stdio.h>
#include "fingerpaint.h"

enum { WIDTH = 320, HEIGHT = 200, CELLS = WIDTH * HEIGHT };
static fingerpaint_Wet wet[CELLS];  // Zeros are blank paper.
static fingerpaint_Dry dry[CELLS];
static fingerpaint_Pixel pixels[CELLS];  // Each has a byte of red, green, blue and alpha.

int main(void) {
  fingerpaint_Grid grid = {.width = WIDTH, .height = HEIGHT};
  fingerpaint_MutablePixelSlice screen = {pixels, CELLS};

  // Shade the whole canvas once, at the start.
  fingerpaint_shade(&grid, (fingerpaint_WetSlice){wet, CELLS}, (fingerpaint_DrySlice){dry, CELLS},
    &(fingerpaint_Region){.right = WIDTH, .bottom = HEIGHT}, screen);

  fingerpaint_Finger finger = fingerpaint_Finger_new(20);  // Its radius is 20 cells.
  fingerpaint_Finger_dip(&finger, &(fingerpaint_Wet){.red = 50000});

  // In each frame, pass the latest strokes.
  fingerpaint_Stroke stroke = {.finger = 0, .from = {100, 100}, .to = {250, 100}};
  fingerpaint_RegionOrProblem shaded = fingerpaint_smear(
    &grid, (fingerpaint_MutableWetSlice){wet, CELLS}, (fingerpaint_MutableDrySlice){dry, CELLS},
    (fingerpaint_MutableFingerSlice){&finger, 1}, (fingerpaint_StrokeSlice){&stroke, 1}, screen);
  if (shaded.kind != fingerpaint_RegionOrProblem_ok) return 1;

  printf("Redraw columns %d to %d.\n", shaded.ok.left, shaded.ok.right - 1);
  fingerpaint_drop_Finger(&finger);
}
```
Save it as smear.c. Then build the library, and compile and run the program.
```sh
stet release fingerpaint.stet --lib c -o dist/c
cc -O2 -iquote dist/c smear.c dist/c/fingerpaint_rt.c dist/c/libfingerpaint.a -pthread -lm -o dist/smear
dist/smear
```
It prints `Redraw columns 73 to 278.` A game would now copy that region of `pixels` to the screen.

To see a picture, compile [hosts/c/demo.c](hosts/c/demo.c) in the same way, and send its output to a file such as demo.ppm. It uses tubes and a sponge too.

## What's proved
These hold for any strokes, even off the edge, and for any data that passes the checks under [Mistakes](#mistakes). [NOTES.md](NOTES.md) has the exact rules and limits, and dist/c/fingerpaint.h lists each call's claims.
- No call overflows or reads outside a grid, and every smear, squirt and wipe ends.
- A smear never makes or loses paint, even if a finger changes size. A squirt or a wipe changes the canvas's paint by exactly what it reports.
- No wet paint holds all three primaries, and dry paint never moves.
- Each time that a finger or a tube lays paint in a cell, just what the rules call for dries, which is nothing unless all three primaries meet.
- Each time that wet paint passes between a finger and a cell, one mixture keeps its color, apart from rounding.
- A finger with no stroke doesn't change, and nor does a cell that no stroke reaches.
- A tube that's held still adds nothing, if nothing else touches its cells in between. A sponge empties exactly the cells that it covers.
- A screen that was up to date stays so, and the region that's returned has every pixel that changed.
- No pixel is drawn brown or gray, and new paint never makes solid dry paint look white.
- Only the game's own mistakes are refused, and a refused call changes nothing.

## What's only tested
The proofs are mostly about what can't go wrong. These are tested, and not proved:
- A finger picks paint up, drags it, mixes it and leaves ridges, wherever its drag starts and however it's cut into strokes. Which cells it lays paint in, and so which it dries, is only tested.
- A frame's strokes are made in order, each by its own finger.
- One mixture keeps its color over a whole smear, where the rounding could add up.
- Streaks keep their colors and places when a finger changes size, and spare paint feeds the trail.
- A tube or a sponge acts all along its stroke, with no gaps.
- Mixtures, thin coats and ridges look as they should. The proofs about the screen use the library's own functions for color and light.
- `Finger_new` and `Finger_dip` put the right paint on a finger, and a refusal names the right problem.
- The calls work from C, the programs on this page run, and the speeds compare as the last section says.

## Finer points
### The canvas
The grids are stored row by row, with one pixel for each cell. A wet cell holds up to 65,535 of each primary, and 1,024 in all hides what's under it.

You can write to the grids yourself, to load a picture or clear the page. Then call `shade` on that region, with a margin of one cell, which can hang over the edge. Dry paint is drawn from its `surface`, and not from its amounts.

### Fingers and strokes
A finger has a radius of 0 to 255 cells, and a `load` with one *spot* of paint for each cell under it. A dip replaces its paint. The load is allocated, so make each finger by `Finger_new`, and not by copying another, and drop it once.

A *tap* is a stroke whose `from` and `to` are the same. Send one when a finger touches down, and then start each stroke where the last one ended. The strokes can be as short as you like. Send another tap as the finger lifts, or its trail ends in a pale, square fade.

### Changing a finger's size
For a trail that swells and thins, give each stroke the touch's radius, as in `.radius = {.is_some = true, .value = 24}`. The finger takes that size as the stroke starts, and keeps it until another of its strokes changes it. A stroke doesn't taper, so short ones make a smoother edge. If you fill a stroke in field by field, zero it first, so that it gives no radius by accident.

**Dip a finger at the widest size that it will have.** Its paint stretches or shrinks with it, so one that's dipped at radius 3 and flattens to 25 leaves a trail that can hardly be seen. To give it that size before the dip, send a tap with the radius, off the canvas.

What a smaller finger has no room for waits in its `spare`, and feeds the trail, so count that too if you add up its paint. Only a change of size makes spare paint. It also moves the `load`, so don't keep a pointer into that.

A change of size can hide a streak, but only one that would make mud with the paint beside it, as a blue line in orange would. The streak also has to be under two spots of the narrower finger wide, or within two of the rim. It waits as spare paint in the same place, and comes out when the color on top runs out, and not just because the finger grows again. A broader streak can lose its edges that way, but not its middle.

### Tubes and sponges
`squirt` and `wipe` need no state and no taps, and each of their strokes has its own radius, from 0 to 255. A tube's `paint` is the depth of one or two primaries at its center, and it tops cells up to that. Two still tubes that overlap, with all three primaries between them, dry each other, and so add paint in every frame. A sponge takes all of the wet paint, and leaves the dry.

Both calls report the `region` to redraw, and the `paint` that they added or took. Each amount has 128 bits, and its `low` half is all of it unless the canvas has over four billion cells.

### Mistakes
A call returns a `Problem` for a grid of the wrong size, a stroke by a finger that you didn't pass, or a tube with all three primaries.

The proofs take the rest of your data for granted, so that's checked on every call. No wet or spare paint may hold all three primaries, a finger's load has to fit its radius, its spare paint has to be under its spots, and the canvas's width and height can't be negative. Data that breaks one of those rules aborts the process, unless the call is inside `fingerpaint_TRY`.

### Guard a call
**Give `fingerpaint_TRY` the heap that the fingers were made with.** That's `NULL` if you call `Finger_new` plainly, as this game does. With any other heap, it crashes when a finger changes size.
```c
#include <stdio.h>
#include "fingerpaint.h"

enum { WIDTH = 320, HEIGHT = 200, CELLS = WIDTH * HEIGHT };
static fingerpaint_Wet wet[CELLS];
static fingerpaint_Dry dry[CELLS];
static fingerpaint_Pixel pixels[CELLS];

int main(void) {
  fingerpaint_Grid grid = {.width = WIDTH, .height = HEIGHT};
  fingerpaint_Finger finger = fingerpaint_Finger_new(20);
  fingerpaint_Finger_dip(&finger, &(fingerpaint_Wet){.red = 50000});

  for (int frame = 0; frame < 20; frame++) {
    fingerpaint_Stroke stroke = {
      .from = {50 + 10 * frame, 100}, .to = {60 + 10 * frame, 100},
      .radius = {.is_some = true, .value = 15 + frame % 11},
    };
    fingerpaint_RegionOrProblem shaded;
    fingerpaint_TryStatus status = fingerpaint_TRY(NULL, shaded = fingerpaint_smear(
      &grid, (fingerpaint_MutableWetSlice){wet, CELLS}, (fingerpaint_MutableDrySlice){dry, CELLS},
      (fingerpaint_MutableFingerSlice){&finger, 1}, (fingerpaint_StrokeSlice){&stroke, 1},
      (fingerpaint_MutablePixelSlice){pixels, CELLS}));
    if (status != fingerpaint_RETURNED) {
      puts(fingerpaint_stopped());  // The finger is lost, so don't use it or drop it.
      return 1;
    }
    if (shaded.kind != fingerpaint_RegionOrProblem_ok) return 1;
  }

  fingerpaint_drop_Finger(&finger);
}
```
To use a heap of your own, put every call that makes, dips, smears or drops a finger inside `fingerpaint_TRY(&heap, …)`, with that same heap. If one of those calls stops, all of the heap's fingers are freed.

### Speed
On one core and a 1920 × 1080 canvas, a frame took 1.4 ms with one scribbling finger of radius 20, and 11 ms with ten. About 0.9 ms of that is the check of the wet grid, so skip frames that have no strokes. At radius 255, a finger or a sponge took 1 s to cross the canvas, and a tube 3 s. A change of size took under 0.1 ms at radii from 15 to 25, and up to 65 ms at 255.

The tests check that tubes and sponges of radius 20 are no slower than fingers. They also check that fingers that keep changing from 15 to 25 take at most half as long again as steady ones of 25, or twice as long if they move one cell a frame. That's tested only on the 1920 × 1080 canvas. On one of 320 × 200, slow fingers that kept changing took about twice as long, and sometimes a little more.
