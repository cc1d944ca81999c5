# Reviews

## 2027-01-08, of b81dc05

I found five bugs. None breaks the brief's own rules: nobody posted without a chair, no chair held two people, and the line kept its order.

### What I tried
- **The built server,** with 200 accounts. Eight callers made about 18,000 random moves at once, through three `kill -9`s. All 566 accepted posts were there once, and the 950 lines of the transcript replayed by the rules of the chairs. Visitors, members acting as staff and a cross-site request were refused, and huge or odd ids and numbers did no harm. It won't start on a store that's cut short, or one that another server is using, and says why.
- **Its page, in Chromium:** posts of several lines and of 3,000 emoji, markup in a post, odd names, a staff edit that changes nothing, a reload while a post is on its way, and drafts across a sign-in.
- **Scenes:** lapses and second chances against slow requests, outages of the server and of the mail relay, a clock that's set back, three calls at once for one person, odd searches and odd addresses.

### Bugs, worst first

**1. Resetting a password erases all of that person's drafts on the device.**
- Input: Ed, in line, types "At last" under "Your post" and closes the tab. He comes back after his 30-day session has ended, and uses "Forgot your password?". He opens the link in the same browser, sets a password, presses "Sign in with it", signs in and opens the discussion.
- Right: the draft is there. NOTES.md says that it "stays on its device until it's posted or its author signs out", and he did neither.
- Seen: the box is empty, with no warning, in a scene and in Chromium. The same happens if his session hadn't ended. The draft also goes if, after his session has ended, someone else signs in on that browser before he does. It survives if he just signs in with his old password.

**2. After an outage, someone can be skipped who never had a moment in which to sit.**
- Input: four people sit at 09:00 on Monday and don't post, and Ed lines up. The server is down on Tuesday from 08:55 to 11:55, so his call begins while it's down. As soon as it's back, the host skips him.
- Right: that's refused until 12:05. NOTES.md says that it must always hold that "Nobody is skipped until they have had ten minutes, in their present call, in which they could have sat". It also says that time while the server is down counts, but of seatings and lapses, and a lapse does wait ten minutes after a start.
- Seen: the skip is accepted at 11:55, and Ed is out of the line. A skip gives no second chance, where the lapse at 12:05 would have.

**3. A refused press of "Take chair" takes away the second chance.**
- Input: Ed's call has lapsed, the line is empty and chair 2 is free. His page offers "Take chair 2" first, and "Take my place back" below it. He presses "Take chair 2", and first-timers Flo and Gus join while that's on its way (`:late_request(300ms)`).
- Right: he's refused, and can still take his place back. He never chose "Join the line", and nothing on the page says that this press could cost him the offer.
- Seen: he's told "You're not at the front of the line.", and the line is Flo, Gus, Ed. The offer is gone, and trying it is refused with "only if your call has lapsed since you last joined this line". If he had ticked "Seat me when it's my turn", he has no request either. In the same race, the other button gives Ed, Flo, Gus.

**4. A call's email never comes if the mail relay is down for over three days.**
- Input: calls have no limit. Ed is called while the relay is down, and it's back after 80 hours, with his call still running.
- Right: he gets the email. NOTES.md says "An email that's held up still comes, unless the call has ended".
- Seen: none in the next five hours, and he's still at the front. After an outage of 60 hours, it comes.

**5. A name in Hebrew garbles the transcript's line for a takeover.**
- Input: Ed takes the chair of a member named דוד, and someone reads that five minutes later.
- Right: "ed takes chair 1 from NAME · 5 minutes ago". The check on names allows any script.
- Seen, in Chromium: "ed takes chair 1 from 5 · NAME minutes ago".

### For the owner to decide
I saw each of these. They follow the rules as written, but could hurt someone.
- **Should a lapse be announced?** It brings no email and nothing in the lobby, and for a first-timer the discussion drops out of "Yours". So the 24 hours run out unless they find that discussion again and open it.
- **Should a call's email give its deadline?** One that's held up still says "Your call lasts 2 hours". After an outage of the server it came ten minutes before the lapse, and after one of the relay, with 15 minutes or less to go.
- **Should someone who is passed keep their call's length?** Flo had 23 hours left of a 24-hour call, and the host had since set 15 minutes. Ed took his place back and lapsed again, and half an hour after his press she was out of the line too. The ticket says that she "loses no time".
- **Is it still right that new accounts aren't limited?** I made 200 from one IP address within minutes, each with its own email address, and 170 joined one line. Each is a first-timer, so one person can keep everyone who has sat from a chair.
- **Is a second chance enough for someone who has sat?** Ann used hers and was third, behind two first-timers who had joined after her lapse. This is the first open question in NOTES.md.
- **Should a drafted reply keep quoting a removed post?** Its first words stay above the replier's draft, even after a reload, until they drop the reply.
