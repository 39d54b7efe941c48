.choosers { display: flex; flex-wrap: wrap; align-items: center; gap: .4rem .9rem }
.faces { display: flex; flex-wrap: wrap; gap: .2rem }
.faces:empty { display: none }
form { max-width: none }
