# Reviews

Each review describes the page as it was then. What they found has since been mended, or is among README.md's limits.

## 2027-01-08, at 99491c1

I played the built page in Chromium, in real time, with keys, a mouse and emulated touch. Both bugs below were seen there. I didn't try a real phone, another browser, two tabs, a full disk or a three-minute take, or judge the sound by ear.

These went as README.md says:

- Five takes of random play with "Keep me in tune" on. Each replay ended on its own saw, settings and note, and each pad gave the same settings every time. In all 10,702 frames, the mark was at the drawn blade's reversal, or absent with it.
- Clearing several pads and undoing each, deleting a take while recording along with it, a take's file cut in half, odd names and names typed by an IME, a slider that's held as it eases, and eight takes at 1280 by 800.

I also ran the rules alone: E from 369,443 bends, and the switch from the 24 least curls that have an S at every dip of every saw, bowed, with a tremble and without. That found bug 2.

### Bugs

**1. On a touch screen, Strike and Record do nothing while another finger is down.**

- Input: at 844 by 390 or 390 by 844, hold the knob with one finger, and tap Strike with another. Or tap Record, or its Stop, while holding the knob or "Hold to bow". Use the browser's own touches, such as DevTools' `Input.dispatchTouchEvent`.
- Right answer: the blade is struck, and the recording starts or stops. README.md says that each key has a button, and these share a screen with the saw so that two thumbs can play. "Hold to bow" does work with the knob held.
- What it did: nothing sounded, no recording started, and one that was running went on. There was no message. The same taps work once the other finger is lifted, so a phone's player has to let go of the knob for every strike.

**2. "Keep me in tune" can lose the S under a tremble, and clanks.**

- Input: on the Carpenter, turn on "Guide my bow", and set Dip to -9.0° and Curl to 32.2%. Hold Space and W. The note sings, with no clank in four seconds. Keep holding them, and turn on "Keep me in tune".
- Right answer: the note sings on, and easing waits for the tremble to end, as it does at -9.1° and 32.6%. The ticket says that easing never loses the S or cuts a note. README.md says that it waits "if your tremble would lose the S at the new bend and doesn't at this one".
- What it did: it eased to 31.8%, and then lost the S, cut the note and clanked on every shake, 20 times in four seconds.
- It's rare. My search found 11 bends, all at Dip -9.0°: Curl 31.9% to 32.2% on the Carpenter, 31.0% to 31.3% on the Tenon, and 31.3% to 31.5% on the Needle. I played one on each saw.

### For the owner to decide

1. **Should the switch go to E's settings when that ends the note?** The ticket asks both for E's settings and that easing never cuts a note, and at some bends it can't have both.
   - Struck: on the Needle at 0.0° and 16.0%, a note rings for 9.6 seconds. With the switch on it's gone within one, at Curl 0.1%, and still 12 cents sharp. README.md's limits name this gap, at about 1 bend in 500.
   - Bowed: on the Tenon at 42.6° and 71.2%, easing goes to 46.0° and 47.2%, which moves the spot 4.6 cm. An unguided bow that was right on the spot starts to scrape. One that was singing 3 cm toward the heel loses the note. (To put it there, guide it at Curl 100%, and turn the guide off.) The limits don't name this. A bow that was on the spot scrapes after about 1 easing in 1,600, all on the Tenon.
2. **Should Escape in a take's name field also end a recording?** Record, press Rename on another take, and press Escape to cancel. The recording ends too, and is kept. Escape in the help dialog leaves it running.
3. **Is it all right that E can stop far from the note?** The limits say that it may on a nearly straight blade. It also does along the edge of the S: on the Carpenter at -7.8° and 27.1%, the switch leaves B3 49 cents sharp. That bend rings for only 0.3 seconds.

Reloading during a recording lost it, with no warning. The owner has already accepted that.

## 2027-01-08, at 21c95ed

This second review looked where the first didn't. I played the built page in headless Chromium on Linux, in real time, with DevTools' keys, mouse and touches. I didn't try a real phone, a browser with a window or another browser, or judge the sound by ear. The code hasn't changed, so the two bugs above still stand.

These went as README.md says:

- The samples that came out while I played a take with easing, a tremble, a change of saw and a clank. "Hear", "Play along" and the WAV file had the same pitch and loudness at the same times.
- A three-minute take, dragged and eased, which ended by itself and replayed to its own settings. Seven copies, downloaded at once during the replay, gave the same file within 13 seconds.
- Two windows that rename, delete and undo, a full disk, blocked storage, and a reload 20 ms after stopping a recording. A reload at the same instant lost the take.
- Double clicks on Delete and Undo, Enter held on Record and Delete, Caps Lock, and keys while a slider, a disabled button or the help has the focus.
- 1,000 random steps among tunes, takes, pads and saws, with no panic. After each of 25 hidings, all was silent and two tabs had the same takes.

I also ran the rules alone. The knob reached each of 80,000 random bends exactly, and 6,545 points along the frets each gave their own note, to within 33 cents.

### Bugs

**1. The knob sticks to the mouse if the tab is hidden during a drag.**

- Input: open the page, and press the knob with the mouse. Change to another tab, as Ctrl+Tab would, let go there, and come back. Strike, and move the mouse 180 pixels to the right with no button down. I changed tabs by DevTools' `Page.bringToFront`.
- Right answer: the bend stays at 20.0° and 70.0%, and the note rings on. Only a drag bends the saw, and README.md says that the bend stays when the tab is hidden. A held bow is let go at that moment.
- What it did: the knob followed the bare mouse to 20.3° and 0.0%, so the S and the note were lost. It happened in all four tries. The knob was still held after a click on "Hear", and only a click on the stage freed it.

**2. With Shift down, S, E and R do nothing.**

- Input: set Dip to 21.5°, hold Shift, and press S, E and R. Or press S's place on a Russian layout, which types "Ы".
- Right answer: a strike, an easing to 19.9° and 70.8%, and a recording. README.md says that a key that types a Latin letter goes by its letter, and that it's keys with Ctrl, Alt or ⌘ that are left to the browser. W, A and the pads do work with Shift, and a French player may well hold it for the pads' digits.
- What it did: nothing. The same capitals work when they come from Caps Lock.

**3. A take with a long name in some scripts can't be downloaded.**

- Input: name a take "മുത്തശ്ശിക്കുവേണ്ടി സന്ധ്യയ്ക്ക് വായിച്ച പ്രേതത്തിന്റെ താരാട്ടുപാട്ട് രണ്ടാമത്തെ ശ്രമം", which is 33 characters of Malayalam, or 🇫🇷 31 times. Press Download.
- Right answer: a WAV file, or a message that there's none. The name is within the 40 characters that are allowed.
- What it did: no file came, the page said nothing, and the browser's list of downloads had no entry. The same take downloads under a shorter name. Names of 240 bytes worked, and those of 246 or more didn't. A browser with a window may ask for another name, which I couldn't try.

### For the owner to decide

1. **Should a phone say that its first touch is silent?** Open the page at 390 by 844, and make "Hold to bow" the first thing that you touch. The page showed a note that was alive for four seconds, but there was no sound until the finger lifted. The browser allows none before then, and the page gives no hint.
2. **May a notice cover the playing buttons on a small phone?** At 375 by 667 or 390 by 664, tap Record and then Stop. "Nothing sounded" lies over the middle of all six buttons until it goes, and a touch on the middle of "Hold to bow" does nothing. They stay clear at 390 by 844 and sideways. At 1280 by 800, eight Undo notices at once reach down over the saws.
3. **Should the sound try again after a dropped connection?** Its script is fetched at the first key or touch. If that one fetch fails, the page stays silent until it's reloaded, and says "It needs https and a recent browser", though it has both. Download does recover from the same fault.
4. **Is it all right that Undo can't save a take on a full disk?** Delete a stored take there, and press Undo. It comes back as "Not stored", with a warning, and is gone after a reload. Renaming a stored take there also marks it "Not stored", though only the new name is lost.
