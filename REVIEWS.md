# Reviews

## 2027-01-08, at 99491c1

I played the built page in Chromium, in real time, with keys, a mouse and emulated touch. Both bugs below were seen there. I didn't try a real phone, another browser, two tabs, a full disk or a three-minute take, or judge the sound by ear.

These went as README.md says:

- Five takes of random play with "Keep me in tune" on. Each replay ended on its own saw, settings and note, and each pad gave the same settings every time. In all 10,702 frames, the mark was at the drawn blade's reversal, or absent with it.
- Clearing several pads and undoing each, deleting a take while recording along with it, a take's file cut in half, odd names and names typed by an IME, a slider that's held as it eases, and eight takes at 1280 by 800.

I also ran the rules alone: E from 369,443 bends, and the switch from the 24 least curls that have an S at every dip of every saw, bowed, with a tremble and without. That found bug 2.

### Bugs

**1. On a touch screen, Strike and Record do nothing while another finger is down.**

- Input: at 844 by 390 or 390 by 844, hold the knob with one finger, and tap Strike with another. Or tap Record, or its Stop, while holding the knob or "Hold to bow". Use the browser's own touches, such as DevTools' `Input.dispatchTouchEvent`.
- Right answer: the blade is struck, and the recording starts or stops. README.md says that each key has a button, and these share a screen with the saw so that two thumbs can play. "Hold to bow" does work with the knob held.
- What it did: nothing sounded, no recording started, and one that was running went on. There was no message. The same taps work once the other finger is lifted, so a phone's player has to let go of the knob for every strike.

**2. "Keep me in tune" can lose the S under a tremble, and clanks.**

- Input: on the Carpenter, turn on "Guide my bow", and set Dip to -9.0° and Curl to 32.2%. Hold Space and W. The note sings, with no clank in four seconds. Keep holding them, and turn on "Keep me in tune".
- Right answer: the note sings on, and easing waits for the tremble to end, as it does at -9.1° and 32.6%. The ticket says that easing never loses the S or cuts a note. README.md says that it waits "if your tremble would lose the S at the new bend and doesn't at this one".
- What it did: it eased to 31.8%, and then lost the S, cut the note and clanked on every shake, 20 times in four seconds.
- It's rare. My search found 11 bends, all at Dip -9.0°: Curl 31.9% to 32.2% on the Carpenter, 31.0% to 31.3% on the Tenon, and 31.3% to 31.5% on the Needle. I played one on each saw.

### For the owner to decide

1. **Should the switch go to E's settings when that ends the note?** The ticket asks both for E's settings and that easing never cuts a note, and at some bends it can't have both.
   - Struck: on the Needle at 0.0° and 16.0%, a note rings for 9.6 seconds. With the switch on it's gone within one, at Curl 0.1%, and still 12 cents sharp. README.md's limits name this gap, at about 1 bend in 500.
   - Bowed: on the Tenon at 42.6° and 71.2%, easing goes to 46.0° and 47.2%, which moves the spot 4.6 cm. An unguided bow that was right on the spot starts to scrape. One that was singing 3 cm toward the heel loses the note. (To put it there, guide it at Curl 100%, and turn the guide off.) The limits don't name this. A bow that was on the spot scrapes after about 1 easing in 1,600, all on the Tenon.
2. **Should Escape in a take's name field also end a recording?** Record, press Rename on another take, and press Escape to cancel. The recording ends too, and is kept. Escape in the help dialog leaves it running.
3. **Is it all right that E can stop far from the note?** The limits say that it may on a nearly straight blade. It also does along the edge of the S: on the Carpenter at -7.8° and 27.1%, the switch leaves B3 49 cents sharp. That bend rings for only 0.3 seconds.

Reloading during a recording lost it, with no warning. The owner has already accepted that.
