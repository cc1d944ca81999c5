# Reviews

Three of the bugs below are still open: 3 and 4 of the first review, and 4 of the second. The others are fixed. The owner has settled every question as the program had it, and NOTES.md lists them.

## 2027-01-08, of b81dc05

I found five bugs. None breaks the brief's own rules: nobody posted without a chair, no chair held two people, and the line kept its order.

### What I tried
- **The built server,** with 200 accounts. Eight callers made about 18,000 random moves at once, through three `kill -9`s. All 566 accepted posts were there once, and the 950 lines of the transcript replayed by the rules of the chairs. Visitors, members acting as staff and a cross-site request were refused, and huge or odd ids and numbers did no harm. It won't start on a store that's cut short, or one that another server is using, and says why.
- **Its page, in Chromium:** posts of several lines and of 3,000 emoji, markup in a post, odd names, a staff edit that changes nothing, a reload while a post is on its way, and drafts across a sign-in.
- **Scenes:** lapses and second chances against slow requests, outages of the server and of the mail relay, a clock that's set back, three calls at once for one person, odd searches and odd addresses.

### Bugs, worst first

**1. Resetting a password erases all of that person's drafts on the device.**
- Input: Ed, in line, types "At last" under "Your post" and closes the tab. He comes back after his 30-day session has ended, and uses "Forgot your password?". He opens the link in the same browser, sets a password, presses "Sign in with it", signs in and opens the discussion.
- Right: the draft is there. NOTES.md says that it "stays on its device until it's posted or its author signs out", and he did neither.
- Seen: the box is empty, with no warning, in a scene and in Chromium. The same happens if his session hadn't ended. The draft also goes if, after his session has ended, someone else signs in on that browser before he does. It survives if he just signs in with his old password.

**2. After an outage, someone can be skipped who never had a moment in which to sit.**
- Input: four people sit at 09:00 on Monday and don't post, and Ed lines up. The server is down on Tuesday from 08:55 to 11:55, so his call begins while it's down. As soon as it's back, the host skips him.
- Right: that's refused until 12:05. NOTES.md says that it must always hold that "Nobody is skipped until they have had ten minutes, in their present call, in which they could have sat". It also says that time while the server is down counts, but of seatings and lapses, and a lapse does wait ten minutes after a start.
- Seen: the skip is accepted at 11:55, and Ed is out of the line. A skip gives no second chance, where the lapse at 12:05 would have.

**3. A refused press of "Take chair" takes away the second chance.**
- Input: Ed's call has lapsed, the line is empty and chair 2 is free. His page offers "Take chair 2" first, and "Take my place back" below it. He presses "Take chair 2", and first-timers Flo and Gus join while that's on its way (`:late_request(300ms)`).
- Right: he's refused, and can still take his place back. He never chose "Join the line", and nothing on the page says that this press could cost him the offer.
- Seen: he's told "You're not at the front of the line.", and the line is Flo, Gus, Ed. The offer is gone, and trying it is refused with "only if your call has lapsed since you last joined this line". If he had ticked "Seat me when it's my turn", he has no request either. In the same race, the other button gives Ed, Flo, Gus.

**4. A call's email never comes if the mail relay is down for over three days.**
- Input: calls have no limit. Ed is called while the relay is down, and it's back after 80 hours, with his call still running.
- Right: he gets the email. NOTES.md says "An email that's held up still comes, unless the call has ended".
- Seen: none in the next five hours, and he's still at the front. After an outage of 60 hours, it comes.

**5. A name in Hebrew garbles the transcript's line for a takeover.**
- Input: Ed takes the chair of a member named דוד, and someone reads that five minutes later.
- Right: "ed takes chair 1 from NAME · 5 minutes ago". The check on names allows any script.
- Seen, in Chromium: "ed takes chair 1 from 5 · NAME minutes ago".

### For the owner to decide
I saw each of these. They follow the rules as written, but could hurt someone.
- **Should a lapse be announced?** It brings no email and nothing in the lobby, and for a first-timer the discussion drops out of "Yours". So the 24 hours run out unless they find that discussion again and open it.
- **Should a call's email give its deadline?** One that's held up still says "Your call lasts 2 hours". After an outage of the server it came ten minutes before the lapse, and after one of the relay, with 15 minutes or less to go.
- **Should someone who is passed keep their call's length?** Flo had 23 hours left of a 24-hour call, and the host had since set 15 minutes. Ed took his place back and lapsed again, and half an hour after his press she was out of the line too. The ticket says that she "loses no time".
- **Is it still right that new accounts aren't limited?** I made 200 from one IP address within minutes, each with its own email address, and 170 joined one line. Each is a first-timer, so one person can keep everyone who has sat from a chair.
- **Is a second chance enough for someone who has sat?** Ann used hers and was third, behind two first-timers who had joined after her lapse. This is the first open question in NOTES.md.
- **Should a drafted reply keep quoting a removed post?** Its first words stay above the replier's draft, even after a reload, until they drop the reply.

## 2027-01-08, a second review, of d39ac54

I looked where the first didn't, and found four more bugs. All are in the page, and none touches who sits, who may post or the line's order. The code hasn't changed since the first review, so its five are still open.

### What I tried
- **Real upgrades.** I built three earlier releases (7358c38, 3ebc694 and 7f564c7), used each, killed it, and started this one on its data. Lines, transcripts, bookmarks and calls carried over, no call had a second email, and a lapse that the last release saved gave a second chance.
- **Mail over SMTP,** with full and unknown mailboxes among good ones, odd addresses and odd topics. The good mail came on time, with the right links.
- **An audience of 500** simulated readers on the built server, 200 of them in line. Each of six posts reached them all within 0.4 seconds.
- **The page, in Chromium and in scenes:** paging through a long transcript, typing while others post, leaving or pressing other buttons while a post is on its way, lost replies, two tabs, a hidden tab, full storage, a changed password, and searches in several scripts.
- **Accounts:** an expired invitation, a disabled invitee, a disabled member's reset link, and joining twice with one address.
- **Not tried:** backups and the Dockerfile, since `stet deploy` needs a tool that this machine lacks.

### Bugs, worst first

**1. A post in Hebrew that has an English word in it is shown with its phrases in reverse order.**
- Input: a sitter posts the line below, which says "I prefer Tesla to BMW in my city!"

      אני מעדיפה Tesla על BMW בעיר שלי!

- Right: it reads from right to left, as she wrote it.
- Seen, in Chromium: its phrases run from left to right. So a Hebrew reader gets "! in my city BMW to Tesla I prefer", with the two cars swapped. A Hebrew topic has its question mark at the wrong end too. Unlike the first review's bug 5, this is in people's own words, and needs no Hebrew name.

**2. A reply that's begun while the last post is on its way stops being a reply.**
- Input: each request takes 1.5 seconds. Cy presses "Post", at once presses "Reply" on Bo's post, and types "I disagree with Bo". Once her first post has appeared, she presses "Post" again.
- Right: the second post quotes Bo's. NOTES.md says that "A draft, and what it replies to, stays on its device until it's posted".
- Seen, in Chromium: "Replying to" shows, and then goes with no notice when the first post is answered. Her words stay, and are posted as a reply to nothing, which can't be edited. A scene loses the "Replying to" in the same way.

**3. One sitter's post can blot out another's.**
- Input: Ann posts two lines. Bo then posts `("Z" + "\u0301\u0302\u0303" * 18) * 54`, as Python would write it, which is 2,970 characters of stacked accents. Websites that make "glitch text" give the same kind of thing.
- Right: his post is refused, or stays in its own space. Nobody should be able to deface what someone else wrote.
- Seen, in Chromium: it's accepted, and its accents cover Ann's post and both their names, which can hardly be read. One letter with 900 accents draws a stripe through the earlier posts, the chairs and the topic. Ann can't remove his post.

**4. Your own post can count as new to you.**
- Input: Ann has read everything. She posts "Mine", sees it in the transcript, and goes to the lobby 1.5 seconds later.
- Right: nothing is new. NOTES.md says that "A post is new if it comes after the last one that you were shown".
- Seen, in a scene and in Chromium: the lobby says "1 new", and the discussion then has "New since your last visit" above her own post. In a scene, three posts by others that were on a reader's screen also stayed "3 new" after a two-minute loss of connection, though the page was open and online for a minute afterward.

### For the owner to decide
I saw each of these. They follow the rules as written, but could hurt someone.
- **Should opening a discussion mark posts as read that were never on the page?** A reader with 160 new posts opened it from its usual address, which shows the last 60. Within three seconds none was new, and after a reload "Jump to what's new" was gone, so they had lost their place.
- **Should the mark for what's new move when someone returns to an open tab?** Ed read Monday's post and left the tab hidden. When he came back on Tuesday, "New since your last visit" was still above Monday's post, and Tuesday's had no mark of its own.
- **Should a post stay on the page while it's being read?** Once a transcript has 60 lines, each new one takes the oldest off an open page. Three new posts replaced all three that a reader at the top had in view. "Earlier" brings them back.
- **Should a post keep its spacing?** It's saved as written, but shown without its indents or runs of spaces, which flattens verse, code and columns of figures.
