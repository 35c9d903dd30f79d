# Reviews

## 2027-01-09, at e72d6f3

### What was tried

All of it was in the released site, in Chromium. These showed nothing wrong:

- 120 random courses, opened as files. Each script was checked by separate code for prompts that
  come too soon for their links, whole prompts, dialogue lines, widening gaps and the lists of misses.
- The ticket's case 7, Undo, reloads, odd lengths (١٫٥, 1,5, 1.25, 0, 601), shortcut keys inside
  forms, a file that's cut short, full storage, and deleting a phrase and its lesson in another tab
  during play.
- A course of 90 lessons of 24 phrases, and one lesson of 150. No step took a second.

### Bugs

Each begins from a first visit, with lengths left to the guess.

**1. An earlier lesson's phrase is asked for before its word is taught, and nothing says so.**

- Input: start a lesson that follows the sample. On Phrases, show the earlier phrases and teach
  أهلا وسهلا (welcome), which the sample only has in its dialogues. Add شاي (tea), and then أهلا (hi).
- Right: no prompt for "welcome" until أهلا has been taught, as SPEC.md says. README.md says that a
  new word isn't offered to an earlier lesson's phrases, but also that the table "notes each word
  that's found and isn't linked". So at the least, the row has that note. The page does find this
  word, and offers the link if it's entered in the sample itself.
- Seen: *How do you say “welcome”?* is at 1:14.2, and the clip for أهلا begins at 1:27.6. Neither
  the form nor the table says anything, and the link can't be made by hand.
- Another way there: start a lesson that follows the sample, and teach *gahwe* again. The recalls
  that have it rightly wait. Now delete *gahwe* in the sample. The later lesson keeps it, but asks
  for "I’d like a coffee, please" at 0:13.2 and "I want coffee" at 0:29.6. The course's only clip
  for *gahwe* begins at 0:48.8, and again the table has no note.

**2. Some spellings that README.md says are matched aren't, so a prompt comes too soon.**

- Input: in a new lesson, add مسا الخير, then شاي (tea), and then مساء.
- Right: مسا الخير is linked to مساء and waits for it, since words are matched "without their vowel
  marks or hamzas".
- Seen: there's no offer to link it, and no note. With the English "whole" for the phrase, it's
  asked for at 0:19.2, and the word's clip begins at 0:32.6. مسا isn't found in مساء الخير either,
  nor شيء in بدك شي؟.
- The same happens with two of the listed prefixes. طريق isn't found in عهالطريق (*ʿa-* and *hal-*),
  though it is in بهالطريق. البلد isn't found in بحب هالبلد.

**3. A dialogue's form can't keep both changes if another tab deletes one of its phrases.**

- Input: edit the sample's second dialogue, choose Speaker A for the student, and don't save yet. In
  another tab, give that dialogue's line 1 to Speaker B and save. Then delete *tfaddali* there.
- Right: Save keeps the student's part and the other tab's lines. The ticket says "If another tab
  changes the scene or the lines while my form is open, both changes are kept".
- Seen: line 5 goes blank and Save is disabled, with no reason given. Removing the blank line lets
  it save, and that silently gives line 1 back to Speaker A.

### For the owner to decide

README.md names each of these gaps. They were all seen, and could hurt.

- **Following a lesson adds no links.** In a new lesson, add تفضلي شاي and خبز. Make it follow the
  sample, and teach *tfaddali*. The phrase is asked for at 1:14.6, and the word's clip begins at
  1:28.0. Only the Phrases table warns, and editing and saving the phrase doesn't link it.
- **Plurals and verbs aren't found.** بيوت is asked for before بيت is taught. The form says that
  they must be linked by hand.
- **Two tabs that change different lines of one dialogue lose a change.** One added a line and
  saved. The other changed line 1's speaker and saved, and the added line went with no notice.
- **Following None and then the old lesson again doubles its words.** بدي مي, in a lesson after the
  sample, then waits for an untaught second *biddi*. It loses all four reviews to "“biddi” hasn’t
  been taught by then", in a lesson whose warm-up recalls *biddi*.
- **Looking at what a deletion did to a later lesson clears Undo,** since that opens another lesson.
- **"Other reviews take all the room" may be said of a review that could fit.** Set one review, after
  30 s. Teach a phrase of 15 s and one of 1 s, each with 1 s of English, and then add 31 s of
  narration and practice. The short one is listed, though both fit if it's asked first.
