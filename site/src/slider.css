.slider { display: grid }
input { touch-action: pan-y pinch-zoom }
