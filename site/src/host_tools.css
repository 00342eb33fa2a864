.menu-heading { display: block; padding: 0.35rem 0.6rem }
