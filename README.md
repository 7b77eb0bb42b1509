# Three Millimeters, One Truck

This page shows a packaging firm's clients why a tiny change to a cereal box can cost a whole truck. You drag one side of the box while its volume holds steady. As you scroll, the camera pulls back from the carton to its case, a pallet's layer, the stack, the truck and the week's order. A staircase chart marks the sizes where a row or a layer is lost, and the story names the nearest size that wins it back.

## Try it

The page is written in Stet, and has no server. You need `stet`, and Node 22.15 or later. Stet's pages are experimental, and this one has only been tried in Chromium. Run this at the project's top:

    stet run --watch

It prints its address. Open <http://127.0.0.1:8080/> to see our box, which is 193 mm wide today. Then press **Add 3 mm**, or open <http://127.0.0.1:8080/?size=196>. The counts above the picture change like this:

| Width  | Carton      | Case       | Layer       | Pallet   | Truck           | Order        |
| ------ | ----------- | ---------- | ----------- | -------- | --------------- | ------------ |
| 193 mm | 2.49 liters | 12 cartons | 10 cases    | 7 layers | 26 full pallets | 4 trucks     |
| 196 mm | 2.49 liters | 12 cartons | **9 cases** | 7 layers | 26 full pallets | **5 trucks** |

The line under the picture says, "This box loses a row and adds a truck. 195 mm wins a row back." Scroll to see why. Three cases end to end now need 1,206 mm of a 1,200 mm pallet, and the fifth truck costs $72,800 a year. Press **195 mm**, and the order is back on 4 trucks.

For a client's box, press **Use your own box**, or open a link such as <http://127.0.0.1:8080/?name=Oats&box=196x72x295&grams=540&pack=2x6>. That box needs 11 trucks, and the opening says, "A width of 195 mm saves 3 trucks and $218,400 a year, at no cost." In the last chapter you can set her terms, and copy a link to send her.

`stet test` runs the tests, which need Chromium. `stet prove` proves the claims, and `stet release` writes the site to site/dist.

## What is proved

These hold for the arithmetic in site/src/rules, for our box and every box that the form accepts, at every size on their charts and under any settings.

- The box can be shipped. Every count is a whole number, each level holds at least one piece, and the planning never overflows, crashes or hangs.
- The carton never holds less than today's, or more than 0.3% extra. Its case fits with under a millimeter to spare each way.
- Cases never overlap or overhang the pallet, whichever way it's turned, and as many are placed as are counted. The same goes for pallets in a trailer.
- The chosen pattern has the most places of those that are tried, on a pallet and in a trailer, and is rightly named. A layer fills all its places if the pallet can bear that, as it always can from a limit of 1,000 kg up.
- No pallet is too tall or too heavy, and no truck is overfull or overweight.
- A layer, a stack and a truck each name at least one limit, and just those that one more case, layer or full pallet would break.
- The order takes just enough cases and pallets, and the trucks carry exactly those. No truck or pallet is empty, and only the last of each may differ from a full one. Fewer trucks couldn't carry the same pallets.
- The chart has the right counts at each size, and one flag wherever a millimeter loses a row or a layer, with none elsewhere. In each line of flags, the nearest number is given room, and the numbers' places never overlap.
- The reader's step runs just as far as a pallet holds the same number of cases.
- Each size that's found for the story or the opening is the nearest that does the job, and one is found if any would do. It's found to cost a row, a layer or a truck just when it's worse in that than the reader's size.
- Ties between patterns and between sizes go as the rules below say.
- A client's box is refused just when it breaks one of the form's rules, and then every fault is found. An accepted box has just the name and the numbers that were read, whichever of our cereals and cases was chosen.

The proofs don't cover reading what's typed or linked, any figure in dollars, or what the page draws and writes. Nor do they say that our figures for pallets and trucks are the right ones. For the chart, the advice and the trucks' loads, they show that an answer is right, but not that the search for it ends.

## What is only tested

- **The pictures** are measured on the screen, for 48 shipments of our box and for up to four clients' boxes. The pieces are counted, and checked for size, overlap and overhang. Where pieces are stamped or copied, a few examples are counted and placed, but how they look was only checked by hand. Six extreme boxes are checked to fit the frame.
- **The words and the chart** are read back for the same shipments. Each size that's offered as a win is pressed, to see that it costs just what it named. The freight bill, a pallet's bare share and the room that the other flags get have examples.
- **The form, the typed terms and the links** have examples, as do a client's charts and the opening's sentences. A copied link is opened, to see that it shows what its sender saw.
- **Presses, keys and touches** are tried with a mouse and an emulated touch screen. Scrolling and pinching must change no size or term, and a press must do just what it was aimed at.
- **The layout** is tried from 320 pixels wide, and the picture's height is measured in every chapter in 34 windows.
- **Some arithmetic** is checked by search. Our own box always has whole layers, and no pinwheel around any hole beats its chosen layer. The line of cases that's blamed for a lost row is the one that sticks out farthest.
- **The staircase** that's shown has the reader's box and today's among its steps, which page tests check after each event.

Two rules are checked as the page runs, and would blank a view if they failed. The size whose step is described must be on the chart, and the pieces must have an order in which they can be painted from back to front. The second is also tested, for every layer of our box and for generated cases.

## The rules

With the promises above, these are all the page's rules.

### Its limits

- A pallet that can't bear a whole layer takes one part layer, with as many cases as it can bear, and nothing is refused. Its rows are won and lost by the cases that are on it. Every other full pallet has whole layers. So a size can show a saving that comes only from the rule of whole layers.
- Pallets are stacked as high as the limits allow, even where lower stacks would need fewer trucks. So raising a limit can add a truck.
- Five patterns are tried for a layer. For some boxes, another pattern would hold more.
- A link's terms are plain digits. One with commas, as in `maxkg=1,500`, gets its usual value, with no notice.

Reviews also found these faults, which haven't been mended:

- Trucks that a change of size adds were seen to stay blurred.
- On a phone, a refused link's notice covers the form's buttons, and the story's text moves during a drag.
- Forced colors hide the present level's count and the gauges' bars.

### Pallets and trucks

- Our brand and its figures are made up. Our box is 193 × 46 × 280 mm, and was chosen so that three millimeters more on any side costs a truck. With other settings it may not.
- A pallet is 150 mm high and weighs 25 kg. Its limits count the pallet itself, and may be met exactly. A trailer's floor is 13.5 × 2.45 m, and it carries 20 tonnes. There are 52 orders a year.
- Cases stay upright, every layer has the same pattern, and pallets aren't stacked on each other.
- The patterns are straight rows, turned rows, two blocks, three blocks and a pinwheel, and a tie goes to the earliest of those. Blocks may meet at any millimeter, and each has to hold a case. For three blocks, one cut runs right across the pallet, either way, with a plain block on one side. A second cut, at right angles, divides the other side into a straight block and a turned one. A pinwheel's hole is a whole number of cases from the top and the left, though four blocks around another hole sometimes hold more.
- The order's last pallet may end in part of a layer, and counts by its real weight. It rides on the truck before if that has a free place and can bear it, and the order's chapter then gives that truck's pallets and weight. The count for one truck is always of full pallets.
- "Floor space" is the limit when the chosen pattern has no place left. If two limits tie, both are named.

### The size, the chart and the advice

- "Today" means today's box under the present settings. "Loses a row" means that the best layer holds fewer cases, though a new pattern may win part of the row back.
- The reader drags the picture or the chart, and after a click or a drag the arrow keys move a millimeter at a time. Choosing width, depth or height starts over from today's box. Height makes up for a change of width or depth, and depth for a change of height.
- The chart's scale doesn't start at zero. Where flags are crowded, those nearer the reader's size keep their numbers.
- The story offers the nearest size that wins back a loss, and pressing it goes there. If that only wins part back, the story also offers the nearest that's as good as today's in that one thing, while the line under the picture keeps to one size. It offers the way onto the step with the most cases too.
- Each of those offers names every row, layer and truck that it would cost. A tie between sizes goes to the one closer to today's, and then to the larger.

### The terms

The last chapter sets the cereal, the case, the pallet and these four whole numbers:

| Term                | Usual    | Range             | In a link |
| ------------------- | -------- | ----------------- | --------- |
| Height limit        | 2,200 mm | 1,600 to 2,600    | `ceiling` |
| Pallet weight limit | 1,000 kg | 250 to 1,500      | `maxkg`   |
| Weekly cartons      | 80,000   | 10,000 to 150,000 | `order`   |
| Cost of a trip      | $1,400   | 100 to 20,000     | `trip`    |

- A typed entry needs no Enter, and the press that leaves it works the first time. A good entry is used first, except that an offered size is taken as it read when it was pressed.
- A bad entry is named, and its field goes back to the number in force. The complaint stays until that term is set, or the reader starts over. If it's out of sight when a link is copied, a notice repeats it.
- The height limit and the order also have sliders, which a tap or a sideways drag sets.
- **Start over** brings back our box and the usual settings.

### A client's box

- **Use your own box**, in the opening and the last chapter, opens a form with today's figures, named "My box" at first. A name has 1 to 20 characters once it's trimmed, and an accented letter or an emoji counts as one.
- The figures are whole numbers, which may have commas between their thousands. The width is 100–300 mm, the depth 40–120 mm, the height 150–400 mm and the weight 100–2,000 g. A case has 1–4 cartons across and 1–12 deep. At today's size it must be 150–600 mm long and wide, and weigh 25 kg at most.
- Nothing changes until the form is applied. If anything's wrong, all of it is refused and the typing stays. Nothing is rounded or clamped. Each fault is named with its limit, and a case's with its figure too. A case is judged whenever its figures are whole numbers, even ones that are out of range.
- Her box becomes today's box, and the reader starts at its size, with the same side and settings. Each chart runs a fifth of today's size, rounded down, either way. The carton bears her name, and our cereal and case choices are gone.
- At today's size, the opening offers the smallest change on any of the three charts that adds trucks, and the smallest that saves trucks, with what that one costs. These ties go to width, then depth, then height, and then to the larger size.

### Links

- The reader's choices are kept in the address. A term that's missing or bad gets its usual value.
- A client's box is given by `name`, `box`, `grams` and `pack`, which outrank `cereal` and `case`. If any of the four is there, all must be, and they must pass the form's rules.
- Otherwise the page shows our box at today's size under the link's other terms, and a notice says why until it's dismissed. The refused box stays in the address until something changes, but isn't in a copied link.

### Keys and touches

- Page Up, Page Down, Home and End scroll the story and change nothing, even after a press on the picture, the chart, a slider or a list. A slider or a list that's reached by Tab keeps all its keys, and a typed field always does.
- A touch that turns into a scroll or a pinch, or is interrupted, leaves the size or the term exactly as it was, even between a slider's notches. Any second finger counts as a pinch.
- A double click or tap on Apply or Cancel does just what one does. For half a second after the first, the page takes no press at that spot.

### Pictures and small windows

- On a truck, pallets are drawn a little narrow so that they can be counted. In the picture of the whole order, each pallet's load is one block.
- Where a client's box makes more than 150 cases on a pallet, 160 columns on a truck or 12 trucks, the repeated piece is drawn once and stamped, which is a little less sharp. Her fleet of 6 to 12 is copied as shapes, and stays sharp. Our box is only stamped in a fleet of more than 17.
- The picture is at least 130 pixels tall on an upright phone at 375 × 553, and on an upright tablet from 600 × 880. On a sideways phone that holds from 568 × 320, and from 667 × 290.
- On a short upright phone, the chart folds away behind a button, and takes the place of the line under the picture when it's out. In a sideways window under 408 pixels tall, or 448 if it's under 600 wide, it folds too, and takes the picture's place. It's always out in its own chapter, and on an upright tablet.
- On any upright phone, the picture and the chart leave while a term is being typed.

## The code

In site/src, rules/ has the arithmetic and its claims, drawing/ has the camera and the scenes, and story/ has the chapters. choices.stet and reading.stet hold the state, and stage.stet gathers the picture, the chart and their controls.

- rules/numeric_terms.stet describes the four numeric terms, and rules/drafts.stet judges a client's box, from the form or a link.
- story/entries.stet decides when a typed entry is used, and what becomes of its complaint. paging.stet decides who gets the paging keys, and story/term_slider.stet what a finger on a slider means.
- drawing/methods.stet chooses between drawing, copying and stamping.
- The page tests open and work the page through reader.tests, take their shipments from samples.tests, and measure it with measures.tests and drawing/survey.tests.
- rules/pattern_spec.stet, the other spec functions, the tests' slow models and `OwnBox`'s own limits are there to check the code, so they have to stay apart from it.

Of Stet's own parts, the page uses the look, extra/data_table, dialog, icons and toasts. It leaves out tabs, since choosing a side changes the whole page and not one panel. It leaves out tooltips, since the flags carry their own numbers and the whole chart is a surface to drag, and extra/zoomable, since dragging the picture resizes the box. A term's slider is the browser's own, since widgets/range_slider is for two thumbs. Stet has no part for charts.
