# Getting Started

Sign-in is free. Ask us by e-mail to turn on SSO, and then open the sign-in page.
