# Reviews

## 2027-01-09, at e72d6f3

### What was tried

All of it was in the released site, in Chromium. These showed nothing wrong:

- 120 random courses, opened as files. Each script was checked by separate code for prompts that
  come too soon for their links, whole prompts, dialogue lines, widening gaps and the lists of misses.
- The ticket's case 7, Undo, reloads, odd lengths (١٫٥, 1,5, 1.25, 0, 601), shortcut keys inside
  forms, a file that's cut short, full storage, and deleting a phrase and its lesson in another tab
  during play.
- A course of 90 lessons of 24 phrases, and one lesson of 150. No step took a second.

### Bugs

Each begins from a first visit, with lengths left to the guess.

**1. An earlier lesson's phrase is asked for before its word is taught, and nothing says so.**

- Input: start a lesson that follows the sample. On Phrases, show the earlier phrases and teach
  أهلا وسهلا (welcome), which the sample only has in its dialogues. Add شاي (tea), and then أهلا (hi).
- Right: no prompt for "welcome" until أهلا has been taught, as SPEC.md says. README.md says that a
  new word isn't offered to an earlier lesson's phrases, but also that the table "notes each word
  that's found and isn't linked". So at the least, the row has that note. The page does find this
  word, and offers the link if it's entered in the sample itself.
- Seen: *How do you say “welcome”?* is at 1:14.2, and the clip for أهلا begins at 1:27.6. Neither
  the form nor the table says anything, and the link can't be made by hand.
- Another way there: start a lesson that follows the sample, and teach *gahwe* again. The recalls
  that have it rightly wait. Now delete *gahwe* in the sample. The later lesson keeps it, but asks
  for "I’d like a coffee, please" at 0:13.2 and "I want coffee" at 0:29.6. The course's only clip
  for *gahwe* begins at 0:48.8, and again the table has no note.

**2. Some spellings that README.md says are matched aren't, so a prompt comes too soon.**

- Input: in a new lesson, add مسا الخير, then شاي (tea), and then مساء.
- Right: مسا الخير is linked to مساء and waits for it, since words are matched "without their vowel
  marks or hamzas".
- Seen: there's no offer to link it, and no note. With the English "whole" for the phrase, it's
  asked for at 0:19.2, and the word's clip begins at 0:32.6. مسا isn't found in مساء الخير either,
  nor شيء in بدك شي؟.
- The same happens with two of the listed prefixes. طريق isn't found in عهالطريق (*ʿa-* and *hal-*),
  though it is in بهالطريق. البلد isn't found in بحب هالبلد.

**3. A dialogue's form can't keep both changes if another tab deletes one of its phrases.**

- Input: edit the sample's second dialogue, choose Speaker A for the student, and don't save yet. In
  another tab, give that dialogue's line 1 to Speaker B and save. Then delete *tfaddali* there.
- Right: Save keeps the student's part and the other tab's lines. The ticket says "If another tab
  changes the scene or the lines while my form is open, both changes are kept".
- Seen: line 5 goes blank and Save is disabled, with no reason given. Removing the blank line lets
  it save, and that silently gives line 1 back to Speaker A.

### For the owner to decide

README.md names each of these gaps. They were all seen, and could hurt.

- **Following a lesson adds no links.** In a new lesson, add تفضلي شاي and خبز. Make it follow the
  sample, and teach *tfaddali*. The phrase is asked for at 1:14.6, and the word's clip begins at
  1:28.0. Only the Phrases table warns, and editing and saving the phrase doesn't link it.
- **Plurals and verbs aren't found.** بيوت is asked for before بيت is taught. The form says that
  they must be linked by hand.
- **Two tabs that change different lines of one dialogue lose a change.** One added a line and
  saved. The other changed line 1's speaker and saved, and the added line went with no notice.
- **Following None and then the old lesson again doubles its words.** بدي مي, in a lesson after the
  sample, then waits for an untaught second *biddi*. It loses all four reviews to "“biddi” hasn’t
  been taught by then", in a lesson whose warm-up recalls *biddi*.
- **Looking at what a deletion did to a later lesson clears Undo,** since that opens another lesson.
- **"Other reviews take all the room" may be said of a review that could fit.** Set one review, after
  30 s. Teach a phrase of 15 s and one of 1 s, each with 1 s of English, and then add 31 s of
  narration and practice. The short one is listed, though both fit if it's asked first.

## 2027-01-09, second review, at f518c82

### What was tried

It looked where the first review didn't, in the released site, in Chromium. These showed nothing
wrong:

- Printing to PDF in light and dark mode, and a script of 1,992 lines, which printed and scrolled
  whole. The three downloads of the sample, and a lesson file with an Arabic title.
- Dragging on the chart by mouse, by touch and zoomed in, dragging in the list, both remedies, the
  stopwatch, the word picker, a phone's screen, and K and Ctrl+Z on an Arabic keyboard.
- The words and times given to the voices for the sample's first minute, with the tab in view. The
  machine has no voices, so still nobody has listened.
- 3,500 random steps in the page's forms and menus, in courses of up to five lessons. Undo and Redo
  each gave back what had been saved, after 1,743 edits. Each of the 24 lessons that were left had
  the same script once it was downloaded and opened again.

### Bugs

Each begins from a first visit, with lengths left to the guess. The first review's three weren't
tried again, as the code hasn't changed.

**4. A word that begins with الل isn't found after *li-*, so a prompt comes too soon.**

- Input: in a new lesson, add الحمد لله (with the English "whole"), then شاي (tea), and then الله.
- Right: the phrase is linked to الله and waits for it. README.md says that words are matched after
  *li-*, and البيت is found in رايح للبيت.
- Seen: there's no offer to link it, and no note. The phrase is asked for at 0:19.2, and the word's
  clip begins at 0:32.6. اللغة isn't found in مدرسة للغة العربية either. This is like bug 2, but
  those spellings are different ones.

**5. Behind another tab, the lesson plays on but most of its lines aren't read aloud.**

- Input: press Play in the sample, switch to another tab, and wait for two and a half minutes.
- Right: every line is read, or the lesson pauses, as it does when you leave the Timeline screen.
  SPEC.md says that a prompt, its silence and its answer always stay together.
- Seen: *How do you say “hello”?* at 0:58 gets no answer. After that, just two lines were given to
  the voices: *How do you say “coffee”?* at 1:22, and *biddi gahwe law samaht* at 2:22. The playhead
  went on to 2:31. A second run also fell silent at 0:58, and before that it skipped *biddi* twice,
  once as the answer to "I want" at 0:49.
- This was seen in the page's calls to the browser's speech. A browser that's really making sound
  may treat a hidden tab differently, so try it on one with voices too.

**6. If the first bytes of the saved text are garbled, none of its whole lessons comes back.**

- Input: save a second lesson. In the browser's saved text, change `"lessons"` to `"lessXns"`, or
  cut off its first 25 characters. Reload, download the unreadable text, and open that file.
- Right: both lessons are added, as neither is damaged. README.md says "If the text was cut short or
  garbled, its whole lessons are still added", and they are if its end is cut off.
- Seen: the file "isn’t a lesson that this page can read", and nothing is added. The text is kept.

**7. The stopwatch can bring up a false warning that work wasn't saved.**

- Input: edit *gahwe*, and type `2 s` or `0` for its seconds in Arabic. Press Time it, then Stop, and
  save.
- Right: no warning, since she replaced the length herself and it's saved. There's none after `2`.
- Seen: "This page has changed, and your text may not have been saved. You had typed: “2 s”". It's
  still showing 15 seconds after Save, beside a table that has the timed length.

### For the owner to decide

These were all seen, and could hurt. README.md names or allows each.

- **More words aren't found, and nothing says so.** Add the phrase, then شاي, then the word, and the
  phrase is asked for before the word's clip. That's so of أم in هاي أمي and مع in تعال معي, which
  have two letters, though the form promises a match "even with an ending such as “my”". It's also
  so of قهوة عربية in القهوة العربية طيبة, and of أهلا وسهلا in أهلا و سهلا فيك.
- **Taking out a wrong link puts it into later lessons, with no notice.** Enter مكتب without teaching
  it, and teach مكتبة. In the next lesson, teach وين المكتبة. Now unlink مكتب from مكتبة, as README.md
  suggests. The later phrase gains that link, and still loses all four reviews to it.
- **Opening a lesson in another tab clears this tab's Undo,** though nothing was edited there.
- **Practice doesn't wait for recalls.** Follow the sample, set the warm-up to 0, and add only a
  minute's practice. The lesson is 3 s long, and all 8 recalls are listed as having no room.
- **A number in digits is guessed to take 0.4 s,** whether it's ٢٥ or ٠٧٩٥٥٥١٢٣٤.
