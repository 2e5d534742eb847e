# Accounts

With single sign-on (SSO), you sign
in once. Failed signins are sent by email, unless the address is whitelisted.
