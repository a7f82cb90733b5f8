בוקר טוב, מישהו יודע למה ה-build נכשל?
Looks like parse_config() returns None when the file is empty.
תיקנתי, צריך רק להוסיף if not lines: return {} בהתחלה
מעולה! תפתחי PR ואני אעשה review אחרי הסטנדאפ
git checkout -b fix/empty-config && git push -u origin HEAD
הלקוח שואל אם ה-API תומך ב-UTF-8 או רק ב-ASCII
Yes, but the label should say "שלום" and not "hello".
for (let i = 0; i < users.length; i++) { send(users[i].email); }
השרת עולה 350₪ לחודש, אפשר להוריד את זה עם cache
Lunch at the café on Rothschild? René is coming too.
אני בפנים, רק מסיים את ה-deploy ל-staging
SELECT name FROM cities WHERE name = 'חיפה';
שימו לב לניקוד: סֵפֶר זה book, אבל סַפָּר זה barber
The timeout is 30s now, so the flaky test should pass.
מי שינה את MAX_RETRIES ל-0? זה שובר את כל התור
My fault, sorry. Reverting now, and I'll add a test for it.
עובד! תודה רבה לכולם 🎉
That was a naïve fix — let's talk about it on Sunday.
סוף שבוע נעים, נתראה ביום ראשון
