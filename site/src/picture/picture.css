.picture { display: block; width: 100%; background: linear-gradient(#8fc1d4, #cfe3dc 45%, #fbe2b4 85%) }
