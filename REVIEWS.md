# Reviews

## 2027-01-08, of 6ae044a

Two bugs, both seen in the released page in headless Chromium. No wrong count or bill was found.

### Bugs, worst first

**1. The press that follows a corrected term is lost, so "Copy a link" copies nothing and doesn't say so.**
- Input: open `?maxkg=750` in a window of 1,360 × 800, and go to the last chapter. Type 2000 as the pallet weight limit, and press Enter. It's refused. Type 700 and, without Enter, click the middle of **Copy a link to this box**.
- Right answer: a link with `maxkg=700` is copied, as it is when no refusal came first. The ticket says that a copied link brings back every term that its sender saw.
- What it did: the limit became 700, but the clipboard kept what it had, with no message. If that was an earlier link, she sends her client the old terms. The button moved 42 pixels between the press and the release.
- **Start over** and **Use your own box** do nothing in the same way, and so do all three when the entry that she leaves is the bad one. It's the same at 1,920 × 1,080 and 375 × 667, and for a tap on "Copy a link".

**2. Trucks that a change of size adds can be blurred, and stay so.** This is only a blemish, but it's the one that the last ticket asked to mend.
- Input: open `?name=Oats&box=196x72x295&grams=540&pack=2x6&size=195` at 1,360 × 800, with motion allowed. Scroll to "Trucks come whole too", let the picture settle, and press **+** once, so that 8 trucks become 11.
- Right answer: 11 sharp trucks, as when the page is opened at `size=196`. The ticket wants up to a dozen sharp, and README.md says that her fleet of 6 to 12 "stays sharp".
- What it did: the ninth and the eleventh were blurred beside the rest, and still were nine seconds later, in three tries of three. Our box does it too: from `?order=150000&ceiling=1800&size=195`, the new red truck is the blurred one. No real screen or graphics card was tried.

### For the owner to decide

Each of these follows the rules as they're written, but a client could catch it.

- **A higher weight limit can add a truck.** `?cereal=muesli&pallet=euro&order=60000` needs 4 trucks with `maxkg=800`, and 5 with `maxkg=1500`, which is $72,800 a year more. Pallets are always stacked as high as they may be, though the lighter ones would still be allowed. Should the page try a lower stack, or say that it doesn't?
- **A client's layer can hold more than the page finds.** `?name=Oats&box=231x102x150&grams=830&pack=1x3&pallet=euro` has 11 cases to a layer, "limited by floor space", and 7 trucks. Twelve fit, which needs 6, so the opening's "230 mm saves a truck" is a saving that today's box could have. With corners in millimeters, 316 × 241 cases go at (0, 0), (316, 0), (632, 0), (0, 241), (316, 241), (0, 482), (873, 316), (557, 557) and (873, 557), and turned ones at (948, 0), (632, 241) and (316, 482). A wider search beat the page for 38 of 2,401 random boxes, and never for our own. Are five patterns enough?
- **A part-filled layer can make up a saving.** This bears on README.md's open question. `?name=Oats&box=191x40x150&grams=1853&pack=1x10&maxkg=250` says that 190 mm "saves 3 trucks and $218,400 a year, at no cost". At 190 mm a pallet takes 11 cases in a layer of 12 places. Today's could bear 11 too, but its layer has 10 places, and a second layer may not be part filled.
- **A link's terms can't have commas.** `?maxkg=1,500` shows 1,000 kg with no notice, though the field takes "1,500" and a link's `grams=1,540` is read. `order` and `ceiling` are the same. Copied links have no commas.

### What was tried

- 1,338 random links, with either box and many terms at their ends, against a model written for this review. It agreed on every count, the chart's trucks, each size offered in the chapters and the opening, and the number of pieces in five pictures. The slowest link opened in 0.7 s.
- 256 more links in five windows from 320 pixels wide, for flags that overlap or hide the nearest number, and for labels that are cut off. There were none. One page was a pixel too wide at 320.
- Pinwheels around any hole, for about 100,000 pairs of a client's case and a pallet. None beat the five patterns.
- Bad, repeated and oddly written weight limits; twelve odd names through the form and a copied link; broken and huge numbers in links; a reload in mid-story; changing an applied box; dragging and then the arrow keys; and fleets of up to 143 trucks.
- Not tried: other browsers, a real phone's keyboard, and pinching.
