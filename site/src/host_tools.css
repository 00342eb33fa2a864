.menu-heading { display: block; text-align: start; padding: 0.35rem 0.6rem }
.starts { white-space: nowrap }
