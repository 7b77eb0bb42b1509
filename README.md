# Three Millimeters, One Truck

A scrolling story that shows why a tiny change to a cereal box can cost a whole truck. You drag one side of the box while its volume holds steady. As you scroll, the camera pulls back from the carton to its case, a pallet layer, the stack, the truck and the week's whole order.

    stet run --watch    # serves the page, and prints its address
    stet test           # runs the tests, which need Chromium
    stet prove          # proves the claims
    stet release        # writes the site to site/dist

It's written in Stet, needs Node 22.15 or later to build, and has no server. Stet's pages are experimental, and this one has only been tried in Chromium.

## Using it

- Press **Add 3 mm**, or drag the picture or the staircase chart. After a click or a drag, the arrow keys move a millimeter at a time. A touch that turns into a scroll or a pinch leaves the size as it was.
- Page Up, Page Down, Home and End scroll the story and change nothing, even after a press on the picture, the chart, a term's slider or a list of choices. A slider or a list that's reached by Tab keeps all its keys, and a typed field always does.
- Choose width, depth or height. Each starts over from today's box. Height makes up for a change of width or depth, and depth for a change of height.
- The chart flags each size that loses a row or a layer. Where flags are crowded, those nearer your size keep their numbers, and the nearest in each line always does.
- The story names the nearest size that wins back what you've lost, and pressing that size takes you there. If it only wins part back, the story also names the nearest that wins it all back, while the line under the picture keeps to one size.
- A size that's offered as a win also names each row, layer or truck that it would cost, compared with your present size. That goes for the way onto the top step too.
- The last chapter changes the cereal, the case, the pallet, the height limit, the pallet's weight limit, the order and a trip's cost. The last four can be typed, as any whole number from 1,600 to 2,600 mm, from 250 to 1,500 kg, from 10,000 to 150,000 cartons and from $100 to $20,000. A bad entry is named, and its field goes back to the number in force.
- An entry needs no Enter, and the press that leaves it works the first time. A good entry is used first. A bad one is named, and the number in force is used. An offered size is taken as it read when it was pressed. If a complaint has scrolled out of sight when a link is copied, a notice repeats it.
- A tap or a sideways drag sets the slider of the height limit or the order. A touch that turns into a scroll or a pinch, or is interrupted, leaves the term exactly as it was, even between notches. Any second finger counts as a pinch.
- Your choices are kept in the address, so you can send them to a client as a link. The weight limit is `maxkg` there, and a link with none or a bad one gets 1,000 kg. **Start over** brings back our box and the usual settings.
- On a short upright phone the chart folds away behind a button, except in its own chapter. When it's out, it takes the place of the line under the picture, so at 375 × 553 the picture is at least 130 pixels tall either way. On any upright phone, the stage leaves while a term is being typed.
- On a sideways phone the picture is at least 130 pixels tall, from 568 × 320, and down to 290 tall from 667 wide. In a window under 408 pixels tall, or 448 if it's under 600 wide, the chart folds away behind a button. When it's out, as it always is in its own chapter, it takes the picture's place altogether.
- On an upright tablet from 600 × 880, every chapter has the chart and a picture at least 130 pixels tall.

## A client's own box

- **Use your own box**, in the opening and the last chapter, opens a form with today's figures, named "My box" at first. It takes a name of 1 to 20 characters, once trimmed, and these whole numbers: width 100–300, depth 40–120 and height 150–400 mm, weight 100–2,000 g, and 1–4 cartons across and 1–12 deep in a case. At today's size, her case must be 150–600 mm long and wide, and weigh 25 kg at most.
- Nothing changes until the form is applied. If anything's wrong, all of it is refused and the typing stays. Every fault is named with its limit, and a case's with its figure too. Nothing is rounded or clamped. A case is judged whenever its figures are whole numbers, even ones that are out of range. Numbers may have commas between their thousands, and an accented letter or an emoji is one character.
- A double click or tap on Apply or Cancel does just what one does. For half a second after the first, the page takes no press at that spot.
- Her box becomes today's box, and the reader starts at its size, with the same side and settings. Each side's chart runs a fifth of today's size, rounded down, either way. The carton bears her name, and our cereal and case choices are gone.
- At today's size, the opening offers the smallest change on any of the three charts that adds trucks, and the smallest that saves trucks, with what that one costs. Ties go to width, then depth, then height, and then to the larger size.
- A link carries her box as in `?name=Oats&box=196x72x295&grams=540&pack=2x6`, which outranks `cereal` and `case`. If any of those four is there, all must be, and must pass the form's rules. Otherwise the page shows our box at today's size under the link's other terms, and a notice says why until it's dismissed. The refused box stays in the address until something changes, but not in a copied link. A bad `trip` gets the usual $1,400.

## The rules that it keeps

These are **proved** of the arithmetic in site/src/rules, where every count is a whole number.

The box:

- Our box and every box that the form accepts can be shipped at every size on their charts, under any settings. Each level holds at least one piece, and the planning never overflows, crashes or hangs.
- A client's box is refused just when it breaks one of the form's rules. Then every fault is found, a case's with its figure.
- An accepted box has just the name and the numbers that were read. Our cereal and case choices have no effect on its case.
- The carton never holds less than today's, or more than 0.3% extra.
- A case fits its cartons, with under a millimeter to spare each way.

The pallet and the trucks:

- Cases never overlap or overhang the pallet, whichever way it's turned, and as many are placed as are counted. The same goes for the pallets' places in a trailer.
- The chosen pattern has the most places of those that are tried, on a pallet and in a trailer. It's rightly named, and a tie goes to the simpler one.
- It does at least as well as straight rows, turned rows, two or three blocks that meet at any millimeter, and every pinwheel whose hole is a whole number of cases from the top and left. Each block has to hold a case. Some other pattern may hold more.
- A layer fills all its places if the pallet can bear that, as it always can from 1,000 kg up. Otherwise the pallet has one layer, with as many cases as it can bear.
- No pallet is over the height limit or the weight limit, and no truck is overfull or overweight.
- A layer, a stack and a truck each name at least one limit, and just those that one more case, layer or full pallet would break. "Floor space" means that the chosen pattern has no place left.
- The order takes just enough cases and pallets, and the trucks carry exactly those. No truck or pallet is empty. Only the last truck may differ from a full load, and only the last pallet may be short.
- Fewer trucks couldn't carry the same pallets, however they were shared out. But pallets are always stacked as high as the limits allow, and lower stacks sometimes need fewer trucks. So raising a limit can add a truck.

The chart and the advice:

- Each size on the chart has its own right counts of cases and trucks. The reader's step runs just as far as a pallet holds the same number of cases.
- There's one flag wherever a millimeter loses a row or a layer, and none elsewhere.
- In each line of flags, the number nearest the reader's size is given room to show, and the places given to numbers never overlap. That the other numbers get what room is left is only tested.
- The size found to win or lose a row, a layer or a truck is the nearest on the chart that does so, and one is found if any would do. The same goes for the size that wins it all back, which is at least as good as today's in that one thing, and for the step with the most cases. Ties go as described below.
- Each of the opening's offers is the smallest change on the three charts that adds trucks, or that saves them, and there's an offer if any size would do. Ties go as described above.
- A size is found to cost a row, a layer or a truck just when it's worse in that than the reader's. How many it costs is only tested.

The proofs stop at those answers. They don't cover reading what's typed or linked, any figure in dollars, or what the page draws and writes. Nor do they say that the sizes and weights under "What it assumes" are the right ones. For the chart, the advice and the trucks' loads, they show that an answer is right, but not that the search for it ends.

These are **only tested**:

- The pictures. For 48 shipments of our box, at the chart's ends and just before each cliff under six sets of settings, and likewise for a client's box (two for the stacks, of which one is too heavy for a whole layer, and four for the case and the layer), tests work out from the screen where the pieces stand. They count the cartons, cases, layers, pallets and trucks, and check their sizes and that none overlaps or overhangs. The small pictures of the patterns are counted and checked for overlap and overhang.
- The crowded pictures, whose pieces are stamped. For the two most crowded examples, the prints are counted and placed, and the pieces in each stamp are counted. That a print shows its stamp was only checked by eye. A client's fleet of 6 to 12 trucks is counted and placed in the same way. That it has the same pixels as one drawn truck by truck was only checked by hand. For six extreme boxes, every picture fits its frame in windows 1,360 and 375 pixels wide.
- The form, the typed terms, the ranges of a client's charts and the opening's sentences have examples. So do the rules that a copied link shows what its sender saw, and that at 1,000 kg every figure is as it was before the limit could be set.
- That our own box always has whole layers, even as muesli at 250 kg.
- The words and the chart. The counts, the limits, the short pallet that rides along, the nearest sizes and the reader's step are read back for the same shipments, and the flags for the same settings. The size under the picture is pressed, to see that it wins back what it promised. Every size that's offered as a win for those shipments is pressed too, to see that it costs just what it named. The rest has examples.
- That the reader's box and today's are steps of the staircase that's shown. Page tests check that after each event.
- That a pinwheel around any other hole never beats the chosen layer. That's tried for every case of our box, on every pallet, but not for a client's. Patterns of more blocks aren't tried, and may hold more.
- The line of cases that's blamed for a lost row, which is compared with a scan of every millimeter. The freight bill and the bare share of a pallet have examples.
- That scrolling changes no size or term. Eight kinds of scroll, pinch and interruption are tried on both terms' sliders, with emulated touch. The four paging keys are tried after a press on the picture, the chart, a button, and each term's slider or list.
- That a press does just what it was aimed at. One that leaves an entry is compared with Enter and then the same press, for all four terms and six controls of the last chapter. Two presses on Apply or Cancel are compared with one, in five windows.
- The picture's 130 pixels, which are measured in every chapter in 34 windows, with a touch screen.
- Dragging, pinching and interrupted touches on the picture and the chart, links, and the layout in windows from 320 pixels wide.

Two rules are **checked as the page runs**, and would blank a view if they failed: that the size whose step is described is on the chart, and that pieces can be painted from back to front. The second is also tested for every layer of our box, and for generated cases of any size that a client's can have.

## Its limits

- A pallet that can't bear a whole layer takes one part layer, with as many cases as it can bear, and nothing is refused. Every other full pallet has whole layers. So a size can show a saving that comes only from the rule of whole layers.
- Pallets are stacked as high as the limits allow, even where lower stacks would need fewer trucks.
- Five patterns are tried for a layer. For some boxes, another pattern would hold more.
- A link's terms are plain digits. One with commas, as in `maxkg=1,500`, gets its usual value, with no notice.

Reviews also found these faults, which haven't been mended:

- Trucks that a change of size adds were seen to stay blurred.
- On a phone, a refused link's notice covers the form's buttons, and the story's text moves during a drag.
- Forced colors hide the present level's count and the gauges' bars.

## What it assumes

- Our brand and its figures are made up. Our box is 193 × 46 × 280 mm, and was chosen so that three millimeters more on any side costs a truck. With other settings it may not.
- A pallet is 150 mm high, weighs 25 kg, and may weigh 1,000 kg loaded unless you say otherwise. That limit counts the pallet itself, and may be met exactly. A trailer's floor is 13.5 × 2.45 m and carries 20 tonnes. A trip costs $1,400 unless you say otherwise, and there are 52 orders a year.
- Cases stay upright, every layer has the same pattern, and pallets aren't stacked on each other. Only the order's last pallet may end in part of a layer, unless one whole layer is over the weight limit. Then every pallet has one layer with some places left empty, and rows are won and lost by the cases that are on it.
- A short last pallet weighs 25 kg and its cases. It rides on the truck before if that has a free place and then weighs 20 tonnes or less, and the order's chapter then gives that truck's pallets and weight. The count for one truck is always of full pallets.
- "Today" means today's box under the current settings. "Loses a row" means that the best layer holds fewer cases, though a new pattern may win part of the row back.
- For three blocks, one cut runs right across the pallet, either way, with a plain block on one side. A second cut, at right angles, divides the other side into a straight block and a turned one.
- The pinwheel in the list is the best with a flush hole. Four blocks around another hole sometimes hold more than it does, though for our box never more than the chosen layer.
- A tie between patterns goes to the simpler one, in the order straight, turned, two blocks, three blocks, pinwheel. Outside the opening, a tie between sizes goes to the one closer to today's, and then to the larger. If two limits tie, both are named.
- On a truck, pallets are drawn a little narrow so that they can be counted. In the picture of the whole order, each pallet's load is one block. Where a client's box makes more than 150 cases on a pallet, 160 columns on a truck or 12 trucks, the repeated layer, pallet or truck is drawn once and stamped, which is a little less sharp. So is our box's truck where there are more than 17, which takes a low weight limit. A client's fleet of 6 to 12 repeats one truck too, but as shapes, so it stays sharp. The chart's scale doesn't start at zero.

## The code

In site/src, rules/ has the arithmetic and its claims, drawing/ has the camera and the scenes, and story/ has the chapters. choices.stet and reading.stet hold the state, and stage.stet gathers the picture, the chart and their controls. box_form.stet and address.stet both put a client's box through rules/drafts.stet. rules/pattern_spec.stet says what each pattern should hold, and has to stay apart from the search that it judges. story/entries.stet decides when a typed term is used, and story/term_slider.stet what a finger on a slider means. For the page tests, samples.tests has the shipments, reader.tests presses and scrolls as a reader does, and drawing/survey.tests measures the picture.

Of Stet's own parts it uses the look, extra/data_table, dialog, icons and toasts. It leaves out tabs, since choosing a side changes the whole page and not one panel; tooltips, since the chart's flags carry their own numbers and the whole chart is a surface to drag; and extra/zoomable, since dragging the picture resizes the box. A term's slider is the browser's own, since widgets/range_slider is for two thumbs. Stet has no part for charts here.
