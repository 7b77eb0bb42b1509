# Reviews

## 2027-01-08, of 6ae044a

Two bugs, both seen in the released page in headless Chromium. No wrong count or bill was found.

### Bugs, worst first

**1. The press that follows a corrected term is lost, so "Copy a link" copies nothing and doesn't say so.**
- Input: open `?maxkg=750` in a window of 1,360 × 800, and go to the last chapter. Type 2000 as the pallet weight limit, and press Enter. It's refused. Type 700 and, without Enter, click the middle of **Copy a link to this box**.
- Right answer: a link with `maxkg=700` is copied, as it is when no refusal came first. The ticket says that a copied link brings back every term that its sender saw.
- What it did: the limit became 700, but the clipboard kept what it had, with no message. If that was an earlier link, she sends her client the old terms. The button moved 42 pixels between the press and the release.
- **Start over** and **Use your own box** do nothing in the same way, and so do all three when the entry that she leaves is the bad one. It's the same at 1,920 × 1,080 and 375 × 667, and for a tap on "Copy a link".

**2. Trucks that a change of size adds can be blurred, and stay so.** This is only a blemish, but it's the one that the last ticket asked to mend.
- Input: open `?name=Oats&box=196x72x295&grams=540&pack=2x6&size=195` at 1,360 × 800, with motion allowed. Scroll to "Trucks come whole too", let the picture settle, and press **+** once, so that 8 trucks become 11.
- Right answer: 11 sharp trucks, as when the page is opened at `size=196`. The ticket wants up to a dozen sharp, and README.md says that her fleet of 6 to 12 "stays sharp".
- What it did: the ninth and the eleventh were blurred beside the rest, and still were nine seconds later, in three tries of three. Our box does it too: from `?order=150000&ceiling=1800&size=195`, the new red truck is the blurred one. No real screen or graphics card was tried.

### For the owner to decide

Each of these follows the rules as they're written, but a client could catch it.

- **A higher weight limit can add a truck.** `?cereal=muesli&pallet=euro&order=60000` needs 4 trucks with `maxkg=800`, and 5 with `maxkg=1500`, which is $72,800 a year more. Pallets are always stacked as high as they may be, though the lighter ones would still be allowed. Should the page try a lower stack, or say that it doesn't?
- **A client's layer can hold more than the page finds.** `?name=Oats&box=231x102x150&grams=830&pack=1x3&pallet=euro` has 11 cases to a layer, "limited by floor space", and 7 trucks. Twelve fit, which needs 6, so the opening's "230 mm saves a truck" is a saving that today's box could have. With corners in millimeters, 316 × 241 cases go at (0, 0), (316, 0), (632, 0), (0, 241), (316, 241), (0, 482), (873, 316), (557, 557) and (873, 557), and turned ones at (948, 0), (632, 241) and (316, 482). A wider search beat the page for 38 of 2,401 random boxes, and never for our own. Are five patterns enough?
- **A part-filled layer can make up a saving.** This bears on README.md's open question. `?name=Oats&box=191x40x150&grams=1853&pack=1x10&maxkg=250` says that 190 mm "saves 3 trucks and $218,400 a year, at no cost". At 190 mm a pallet takes 11 cases in a layer of 12 places. Today's could bear 11 too, but its layer has 10 places, and a second layer may not be part filled.
- **A link's terms can't have commas.** `?maxkg=1,500` shows 1,000 kg with no notice, though the field takes "1,500" and a link's `grams=1,540` is read. `order` and `ceiling` are the same. Copied links have no commas.

### What was tried

- 1,338 random links, with either box and many terms at their ends, against a model written for this review. It agreed on every count, the chart's trucks, each size offered in the chapters and the opening, and the number of pieces in five pictures. The slowest link opened in 0.7 s.
- 256 more links in five windows from 320 pixels wide, for flags that overlap or hide the nearest number, and for labels that are cut off. There were none. One page was a pixel too wide at 320.
- Pinwheels around any hole, for about 100,000 pairs of a client's case and a pallet. None beat the five patterns.
- Bad, repeated and oddly written weight limits; twelve odd names through the form and a copied link; broken and huge numbers in links; a reload in mid-story; changing an applied box; dragging and then the arrow keys; and fleets of up to 143 trucks.
- Not tried: other browsers, a real phone's keyboard, and pinching.

## 2027-01-08, a second review, of 91abe0f

This one looked at touch, short and upright windows, the keyboard, and long runs of changes. It found three more bugs, all seen in the released page in headless Chromium, where touch is emulated. No wrong count or bill was found. The code hasn't changed since the review above, so its two bugs are still open.

### Bugs, worst first

**1. On a touch screen, a scroll that starts on a term's slider overwrites that term.**
- Input: open `?ceiling=2180&order=83400` at 375 × 667 with touch, and go to the last chapter. Put a finger on the "Weekly cartons" slider, a quarter of the way along, and swipe straight up to scroll on.
- Right answer: the story scrolls, and the order stays at 83,400, on 4 trucks. She only scrolled, and README.md promises as much for the size: "A touch that turns into a scroll or a pinch leaves the size as it was."
- What it did: the story scrolled, and the order became 42,000, on 2 trucks. On the height limit's slider, 2,180 mm became 1,830, on 6 trucks. The address took the new number, so a reload doesn't bring hers back. Both sliders lie on her way down to "Copy a link".
- It's the same at 390 × 664 and 768 × 1,024. A bare slider in Chromium takes such a touch too.

**2. On a phone held sideways, the picture shrinks to almost nothing. So it does in the chart's chapter on an upright tablet.**
- Input: open `?size=196` with touch in the windows below. The shorter ones allow for a browser's own bars.
- Right answer: a picture whose pieces can be counted. An earlier ticket (52b0a19) called 75 pixels "too small to count", and asked for 130 on a short upright phone.
- What it did, sideways: in the layer's chapter, as in every other but the chart's, the picture is 78 pixels tall at 844 × 340, 57 at 667 × 331, 28 at 844 × 290 and 6 at 568 × 320. There's no button to fold the chart away.
- What it did, upright: in "It's a staircase, not a slope", the two pallets get 48 pixels at 768 × 1,024, 24 at 768 × 954 and none at 600 × 880. Their labels can't be read.

**3. A double click on Apply can resize the box that she has just entered.**
- Input: in a window of 1,366 × 625 or 1,280 × 600, press **Use your own box**, and double-click the middle of **Apply**.
- Right answer: her box at its own width, 193 mm, with the opening's two offers. README.md says that "the reader starts at its size".
- What it did: the second click went to the chart under the form, and the story and the address had a width of 178 mm. The size stayed as it should in eight other windows.

### For the owner to decide

- **Should Page Down scroll after the picture has been clicked?** One click on the picture gives the keys to the size, as README.md says of the arrows. Page Down, which a presenter's clicker sends, then makes our box 186 mm wide and adds a truck, and the story doesn't move. End makes it 230 mm. Only the space bar scrolled.
- **Should a refused link's notice lie over the form?** Open `?name=Oats&box=196x72x295&pack=2x6` at 375 × 667, and press "Use your own box" to mend it. The notice covers most of Apply and Cancel until it's dismissed, and a longer one covers three fields too.
- **Should the story hold still on a phone?** With `?side=depth` at 390 × 664, dragging across the chart in the pallet's chapter moves its text by up to 155 pixels, of the 250 that show.
- **Does high contrast matter?** With forced colors, the present level's count at the top can't be seen, and nor can the gauges' bars.

### What was tried

- 947 random changes of size, side, box and terms in three long sittings. At 657 points the page was compared with a fresh load of its own address, by its words, controls and pixels. No text was stale, no picture or stamp was out of date, and nothing panicked.
- 700 random links with a client's box, for the sums in the prose: the bare share, one more layer, the line that's too long (210 of them), the short pallet that rides along (2) and the bill. All added up.
- 33 window sizes, and pinches on the picture and the chart, which left the size alone.
- A good term and then "Copy a link" with no Enter and no refusal before it, 60 times in ten windows. Each was copied.
- Scrolling and resizing in the middle of typing, leaving and coming Back, the sliders by keyboard, broken `%` escapes in a link, numbers of up to 19 digits in the form, and dark mode.
- Dragging the chart in every chapter, with five boxes. A step took at most 82 ms, and a step of the order's slider at most 124 ms.
- Not tried: other browsers, a real touch screen or its keyboard, and a screen reader.
