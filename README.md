# Tarpaulins Before the Rain

This web page is a drum machine that's played by rain. You set out stalls in a hillside Freetown market, and a band of rain crosses it once a bar, sounding each stall that it strikes. A tarpaulin silences the stalls under it and gathers their water, until it tips and plays whatever stands below. You can save the piece that you make, share it as a link, or download it as a sound file.

The page is written in Stet, has no server, and synthesizes its own sound. Stet's pages are experimental, and this one has been tried only in Chromium.

## Run it, and hear a tarp pour

You need Stet, and node 22.15 or later. Run this in the project's folder:

    stet run --watch

1. Open http://127.0.0.1:8080, and turn up your sound.
2. Press **Markets**, and choose **Bare hillside**.
3. Press **Basin**, and click the third tile from the left on the bottom terrace. A drop falls on the basin, and it rings.
4. Press **Tarpaulin**, and drag along the top terrace from the first tile to the third. The tarp's gauge reads 0/9.
5. Press **Let it rain**. In each bar the tarp catches three cups, and the basin rings once. In bar 3 the tarp is full, and pours. About six seconds after your press, its three gushes ring the basin three times in a row.

The **?** button explains the rest, and lists the keys.

## What is proved, and what is only tested

The proofs are about the calculations behind the page: where the water goes, which notes it makes, when they're due, what a gesture does to a market, and how a piece is put into a code. They hold for every market, even one that's changed between any two steps. In the rules below, whatever follows the word **Proved** is proved, up to the end of that item. The rest is only tested.

The proofs cover calls that return, and don't rule out a panic. They also leave out how the page uses those calculations: that it gives them the present market, tuning, bar and switch, carries the water from step to step, and shows and plays their answers. That is only tested, and so are the weather, loudness, the picture, the keys, Undo, saving and recording. These are the broadest of the tests:

- Whole storms on random markets give the same notes as a slow, plain model, and random gestures leave the same tarps as another.
- The picture is followed frame by frame, through each ready-made market's storm and through random changes, pauses and jumps. Most of those tests read the positions that the page is given, and a few read the page.
- Random sessions in two tabs look for a lost market, while the storage fills, refuses every write, or is freed.
- Scripts run the built site in Chromium. On a simulated audio clock, they compare a storm with its recording sample by sample, at 44,100 and 48,000 samples a second, and time each splash on buffers of up to 186 ms. They also time a first stall's note, and play the largest market, which has 3,072 tarps.

No test uses a real sound card or a real phone. The voices have been measured, but nobody has yet listened to them. How the wares and the scenery look was checked only by eye.

## The rules

### The storm

- A storm lasts 32 bars. Each column is one step, which is a sixteenth of a bar. You choose the tuning, the wind's tempo and how the rain eases.
- The same piece always plays the same notes, since they're worked out with no clock and nothing random. A link, a recording or a jump gives the piece as the present market would play it from the start. **Proved:** the water that's worked out for a jump is what the whole piece has at that step.
- You can change the market in the rain, and the water that's been caught stays on the hill. So what you hear after a change or a repeat is a live performance.
- What your hands do shows at once, but is heard a quarter of a second later, plus any delay in the speakers, because drops that are already falling still land. For that long, the water of a tarp that has just gone hangs in sight, and may gain those drops or hop to the tile that it will fall from.
- **Stay here** repeats a part of the storm, and tarps follow the bar numbers as it does. If it's pressed in a part's last quarter second, plus the speakers' delay, it holds the next part.
- The timeline jumps to any part or bar. After a jump in the rain, the bar, its tarps and its water change together, a step before the new bar is heard, so that its drops and gushes are seen to fall. Water from a tarp that comes down on that very bar line hangs for that step. Splashes from before the jump still fade.
- A pause shows the next step to be played, so one that falls on a bar line shows the new bar and its tarps.
- There are five thunderclaps, each on the first beat of a bar and with its lightning. **Proved:** a clap's count is the number of bars until the downpour, and when that breaks, every tarp that's up overflows.

### Stalls and tarps

- Pick one of the six wares, and click a tile to set it out. Each ware has its own voice and its own picture. Drag a stall to move it.
- Drag a ware from a bare tile to set out a row, or drag the broom to clear one. Within half a tile of the hill's edge, such a stroke acts on the nearest tile. Further out it does nothing, and it takes up again where it comes back. The pointer is taken to go straight between two readings. **Proved:** such a stroke changes only tiles that the pointer passed within half a tile of, and takes down only tarps over those.
- Pick the tarpaulin and drag along a terrace, for up to eight tiles. The end that you pull is the tarp's lip, which it pours from. Click a tarp to turn it, or drag it elsewhere.
- A second finger is ignored until the first lifts.

### The water

- A jump or another market starts a new performance. **Proved:** within one, every cup that a tarp has caught is in a tarp, falling, or in the gutter, and when the storm ends they're all in the gutter.
- **Proved:** the count of cups adds up, and "in tarps" is the sum of the gauges, whichever tarps are up. A gauge gains what lands on its tarp, and loses what pours.
- A gush plays each stall on its way to the next tarp or the gutter. **Proved:** water falls straight down, a terrace each step, and changes column only by running to a tarp's lip.
- A tarp three wide holds three bars of early rain. **Proved:** a tarp holds its width times its width in cups, and tips on the step that fills it. It pours for as many steps as it's wide, each time an even share of what's left, with no dry gush, and ends empty. A pour belongs to the lip's tile, so it stops if the lip is moved, and a new tarp with its lip there finishes it, even though it isn't full.
- In the last bar, and only then, the traders tip out their tarps. **Proved:** a tarp that's tipped out pours everything at once.
- Water that's left with no tarp hangs as a swollen drop, and counts as falling. That's so however the tarp went, even in the middle of a drag or a pour. While the storm is stopped the water waits in silence, and a tarp that's put over it holds it again. **Proved:** if it still has no tarp at the next step, it all falls from the tile where it hung.
- Every caught cup that hasn't gone to sea is in the picture, on a gauge, in a hanging drop or in a gush.

### Tarps that come and go

- Each tarp has a first and a last bar, from 1 to 32, and is up from the start of one to the end of the other. Stalls stand throughout. **Proved:** a tarp catches, silences and pours only in its own bars, and no tile has two tarps in one bar.
- Tarps go up and come down in silence, and are seen to do so as their bar line is heard. One that comes down leaves its water on its lip's tile. Dotted lines go by the tarps that are up.
- For the four bars before a tarp goes up it's seen waiting, with no gauge, and with a tag that gives its first bar and hides no stall or gauge. The timeline marks where tarps go up (▲) and come down (▼), other than at the storm's own start and end. Forced colors hide those marks.
- The present bar is the one that's shown, or 32 after the storm, and a drag belongs to the bar in which it was pressed. **Proved:** a gesture leaves alone every tarp that isn't up in its bar.
- The **From this bar** switch starts off, and isn't part of the piece. While it's off, a new tarp is for bars 1 to 32, one that's turned or moved keeps its bars, and one that's swept or thrown away goes altogether.
- While the switch is on, a new tarp runs from the present bar to 32. One that's swept or thrown away ends with the bar before, or goes if this is its first. One that's turned or moved ends likewise, and a second tarp, with the change, takes its remaining bars. Sweeping a stall or typing a tarp's bars can still change earlier notes. **Proved:** with the switch on, no click or drag on tarps changes a note before its bar.
- Tarps that are up and in the way of a new, turned or moved one go as if they were swept. **Proved:** a tarp that's put up stops short of any others on its tiles. Of the bars that it would have had, it keeps the unbroken run of free ones around the present bar.
- **Set bars** picks a tarp that's up, and shows its two bars. The tarp stays picked if new bars take it down. Another tool, another market or a click on a tile with no tarp up lets go of it.
- **Set** takes both bars at once, whichever way the switch is. After a refusal the page gives the reason, and the fields show the tarp's own bars again. **Proved:** the bars are set if they're in range, in order and free, and are otherwise refused. Nothing else changes, and a refusal changes nothing.

### The sound

- SPEC.md asks for thunder, and also that each sound comes from a drop or a spill. So thunder is the one exception, and there's no other background sound. **Proved:** every other note comes from water landing on a stall, a tarp or the gutter, and each such landing makes just one note. A covered stall makes none.
- **Proved:** a stall's note has its terrace's pitch, and a higher terrace's is higher.
- Rice sacks and zinc roofs are played with half the tuning's intervals, so an octave up the hill is half an octave for them.
- **Proved:** a tarp goes down a note for each fifth that it fills, so a fuller one is never higher. A drop's note goes by what the gauge read before the step, plus the water that lands on its own tile. So drops that strike one tarp on the same step don't count each other's water.
- A crowded step is turned down, but no sound is turned down to nothing, and more water never makes a step quieter. The cloudburst tops the claps before it. **Proved:** the mix neither adds nor drops a sound, except that notes in unison are played once, by the hardest struck.
- **Proved:** the speakers are given nothing but the mix of a step's notes. That rests on Stet's experimental model of a page, and doesn't cover code that goes to Web Audio without the Speakers port.
- The recording that **Share** gives, as a WAV file, is what the speakers play. A browser that can't make sound can't record.

### The beat

- "On the beat" is taken to mean on a sixteenth. **Let it rain** first waits up to two seconds for the speakers to start.
- The pulse starts afresh after a pause, or if the page is held up for about a fifth of a second, as a jump can do on a slow device. If a browser slows a hidden tab's timers to one a second, the storm waits until they're back to speed. **Proved:** otherwise each step is cued a sixteenth after the one before, at least 50 ms ahead, and a jump keeps that pulse. No step is skipped or played twice, unless you jump or **Stay here** is on, and a repeat goes back by whole bars.
- Neither rounding nor a slow drift between the page's clock and the audio clock breaks the pulse. That no step is played after the storm's end is checked as the page runs.
- **Proved:** each sound is scheduled within about 60 ms of its cue. If the audio clock strays from the page's by up to 30 ms, nothing moves, and up to 60 ms a step moves by half a millisecond at most. A device's buffer that's longer than 30 ms adds the difference to the 60 ms, but not to the 30.
- If the audio clock strays further, the sound jumps back into step, and the pulse breaks once.
- Each drop or spill is seen to arrive, and splashes within 60 ms of when it's heard. On a long buffer that's from the second bar on.
- To keep that so on slow speakers, the picture waits for the delay that the browser reports, up to 0.6 s, and for the sound's time in the buffer, which is usually 10 ms or less. A delay that's missing, negative, infinite or not a number counts as none. If the delay changes, the picture stands still or runs at double speed, and is back in step within a second. **Proved:** the picture's clock never runs backwards, and is never asked to wait for more than 0.6 s and one buffer. That wait moves no sound, and cueing new steps never takes away one that the picture is still showing.

### Hearing a stall as it's set out

- When you let go, a drop is seen to fall on the stall that you set out, and plays it in the present tuning. **Proved:** a gesture that leaves a new stall on any tile chooses just one to be heard, which is the one on the tile that was pressed, or the carried one on its new tile. Any other gesture chooses none.
- So nothing is played for removing a stall, swapping two of one ware, or using the other tools. Nor is anything played for a drag that's given up or changes nothing, Undo, Redo, opening a market or changing the tuning.
- Whether the stall is covered goes by the tarps that are up as the drop would land, and a row whose first stall is covered plays nothing. **Proved:** a stall that's waiting to be heard gets one drop, the same as the early rain's in bar 1, unless it's covered. The picture is given that drop too.
- In the rain the drop lands with the next step to be cued, and is mixed like any of that step's notes. Stalls in quick succession each get their drop, though two alike at one moment may sound as one. **Proved:** the step keeps its moment and all of its own water, and while the storm is stopped, the drop brings no other sound.
- The note comes within 0.6 s, not counting the speakers' own start and delay. While the storm is stopped it usually takes 0.1 s. Picking a ware gets the speakers ready in silence, and the first time, that holds the page up for about 0.2 s on a desktop. A stall that's set out in that time waits for it, so on a much slower device that one could be late.
- If the speakers are still starting, notes wait up to two seconds from the latest stall, and then sound together. After that they're dropped. A browser that can't make sound gets no drop and no message.
- The drop never starts or pauses the storm, and changes nothing in the piece, its link, its recording or the count of cups.

### Opening a market, and Undo

- **Markets** has six to start from, of which Congo Market has tarps that come and go.
- **Share** gives a link with the piece's code in it, and saves use the same code. A code that has no bars opens with every tarp up throughout, and a market whose tarps all are gets such a code. **Proved:** a piece's code gives back the same piece, with its stalls, its tarps and their bars, and its tuning, easing and tempo.
- Another market starts the storm afresh from bar 1, whether it comes from **Markets**, a link, Back, Forward, Undo or Redo. That neither starts nor pauses the rain. In the rain, the old market's bar and water show for another quarter of a second, plus the speakers' delay. Any other Undo or Redo leaves the storm where it is.
- Each gesture or setting is one step for Undo, and so is a run of changes to the wind. Undo keeps 200 steps.

### Keeping a market

- The market that you last changed, in any tab, comes back after a reload. A browser that's killed can lose its last minute of saves.
- Listening to a link leaves that market alone. Back from the link shows it again, and Forward shows the link's. Neither saves anything.
- No market that you've made is lost to another. If one takes its place, whether from **Markets**, a link that you change or another tab, yours is kept in **Markets** as an "Unsaved market".
- **Markets** also keeps yours by name. One that you delete or replace by name can be put back for ten seconds, and no copy of it is kept unless you ask.
- If the browser's storage is full or blocked, a stored market isn't written over, or called kept, until its copy really is stored. **Markets** lists just what's stored, and says so if it can't save, delete or put back a market.
- A market that can't be stored still opens and can be changed, but a reload brings back the stored one. A warning says that it isn't being saved. That shows once for each market, and stays until it's dismissed or a save works. Each change tries again, and so does **Try again**. If there's room by the time another market takes its place, it's kept in **Markets** too, and otherwise only Undo has it.

### Keys, dialogs and phones

- The letters and numbers that **?** lists also work while the list of tunings or easings has the focus and is closed, and they then leave that list alone.
- A double click doesn't go through a dialog. For half a second after a click or tap in or around one, the page behind takes no press within 50 pixels of that spot. A later press, or one further off, counts as usual.
- On a phone that's on its side, from 568 by 280 pixels to 1000 by 500, the hill, the tools, the **From this bar** switch, the play button and the timeline are all in sight, and the rest is below them. Upright, the page suggests turning the phone.

## Working on the code

    stet test --scripts   # needs Chromium, and Python for the scripts
    stet prove
    stet release          # writes the site to site/dist

The code is in site/src:

- rules/ has the market, the storm, the water and the score, with no vars or views. A `Market` has every tarp with its bars, and the water sees only one bar's `Setup`.
- state/ has the shared vars. In editor.stet, every market arrives through `replace_draft`. library.stet has all that's stored, links.stet follows the address, and player.stet runs the storm.
- audio/ makes the sound, scene/ draws the hill, and controls/ has the rest of the page.

A module's own tests are beside it. Tests that open the page are in site/src/page_tests, where each file or folder is named for its subject and helpers/ has what they share. Each script in test/ works the page through the .js file of the same name. The spec functions, the slow models and the tests' hand-measured positions are meant to be independent of the code that they check, so don't merge them with it.

The page uses Stet's look, icons, dialog, toasts, tooltips, shortcuts, list_keys and extra/undo. It leaves extra/sortable, which reorders lists, and extra/gestures, which pans and zooms, since here things are painted and stretched on fixed tiles. The timeline isn't widgets/tabs, because it has no panels and moves by itself. A tarp's bars are typed, and not set by widgets/range_slider, since a slide would pass through other tarps' bars, and a setting is taken or refused whole. Space is handled outside widgets/shortcuts, which would take it from a button that has the focus.
