# House style
prefer: GitHub
ban: whitelist -> allowlist
abbreviation: SSO = single sign-on
