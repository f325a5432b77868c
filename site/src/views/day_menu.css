.day-menu { min-width: 0; flex: 0 1 auto; }
span { max-width: 16rem; overflow: hidden; text-overflow: ellipsis; white-space: nowrap; }
